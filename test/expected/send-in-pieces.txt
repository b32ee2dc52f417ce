   0.000s  controller  elects r1 for epoch 1, from {r1 r2 r3}
   0.002s  r1          leads in epoch 1
   0.002s  r2          follows r1 in epoch 1
   0.002s  r3          follows r1 in epoch 1
   0.100s  r1          appends [v0 v1 v2 v3 v4 v5 v6 v7 v8 v9 v10 v11 v12 v13 v14 v15 v16 v17 v18 v19 v20 v21 v22 v23 v24 v25 v26 v27 v28 v29 v30 v31 v32 v33 v34 v35 v36 v37 v38 v39 v40 v41 v42 v43 v44 v45 v46 v47 v48 v49 v50 v51 v52 v53 v54 v55 v56 v57 v58 v59 v60 v61 v62 v63 v64 v65 v66 v67 v68 v69 v70 v71 v72 v73 v74 v75 v76 v77 v78 v79 v80 v81 v82 v83 v84 v85 v86 v87 v88 v89 v90 v91 v92 v93 v94 v95 v96 v97 v98 v99 v100 v101] at offsets 0-101 for send 1
   0.110s  script      >>> crash r1
   0.120s  producer    send 1 waits: r1 is down
   0.320s  controller  elects r2 for epoch 2, from {r1 r2 r3}
   0.320s  producer    send 1 waits: r2 isn't leading
   0.322s  r2          leads in epoch 2
   0.322s  r3          follows r2 in epoch 2
   0.330s  r2          appends [w] at offset 100
   0.340s  r2          already holds [v0 v1 v2 v3 v4 v5 v6 v7 v8 v9 v10 v11 v12 v13 v14 v15 v16 v17 v18 v19 v20 v21 v22 v23 v24 v25 v26 v27 v28 v29 v30 v31 v32 v33 v34 v35 v36 v37 v38 v39 v40 v41 v42 v43 v44 v45 v46 v47 v48 v49 v50 v51 v52 v53 v54 v55 v56 v57 v58 v59 v60 v61 v62 v63 v64 v65 v66 v67 v68 v69 v70 v71 v72 v73 v74 v75 v76 v77 v78 v79 v80 v81 v82 v83 v84 v85 v86 v87 v88 v89 v90 v91 v92 v93 v94 v95 v96 v97 v98 v99] at offsets 0-99 for send 1
   0.340s  r2          appends [v100 v101] at offsets 101-102 for send 1
   1.340s  r2          asks for the in-sync set {r2 r3}
   1.342s  controller  changes the in-sync set from {r1 r2 r3} to {r2 r3}
   1.380s  r2          commits through offset 102
   1.380s  producer    [w] at offset 100 acknowledged
   1.380s  producer    send 1 acknowledged: [v0 v1 v2 v3 v4 v5 v6 v7 v8 v9 v10 v11 v12 v13 v14 v15 v16 v17 v18 v19 v20 v21 v22 v23 v24 v25 v26 v27 v28 v29 v30 v31 v32 v33 v34 v35 v36 v37 v38 v39 v40 v41 v42 v43 v44 v45 v46 v47 v48 v49 v50 v51 v52 v53 v54 v55 v56 v57 v58 v59 v60 v61 v62 v63 v64 v65 v66 v67 v68 v69 v70 v71 v72 v73 v74 v75 v76 v77 v78 v79 v80 v81 v82 v83 v84 v85 v86 v87 v88 v89 v90 v91 v92 v93 v94 v95 v96 v97 v98 v99] at offsets 0-99, [v100 v101] at offsets 101-102

At 2.330s: epoch 2, leader r2, in sync {r2 r3}, minimum 2
  r1: down in epoch 1, 102 records, 0 committed
      offset 0, epoch 1: v0 v1 v2 v3 v4 v5 v6 v7 v8 v9 v10 v11 v12 v13 v14 v15 v16 v17 v18 v19 v20
      offset 21, epoch 1: v21 v22 v23 v24 v25 v26 v27 v28 v29 v30 v31 v32 v33 v34 v35 v36 v37 v38
      offset 39, epoch 1: v39 v40 v41 v42 v43 v44 v45 v46 v47 v48 v49 v50 v51 v52 v53 v54 v55 v56
      offset 57, epoch 1: v57 v58 v59 v60 v61 v62 v63 v64 v65 v66 v67 v68 v69 v70 v71 v72 v73 v74
      offset 75, epoch 1: v75 v76 v77 v78 v79 v80 v81 v82 v83 v84 v85 v86 v87 v88 v89 v90 v91 v92
      offset 93, epoch 1: v93 v94 v95 v96 v97 v98 v99 v100 v101
  r2: leading in epoch 2, 103 records, 103 committed
      offset 0, epoch 1: v0 v1 v2 v3 v4 v5 v6 v7 v8 v9 v10 v11 v12 v13 v14 v15 v16 v17 v18 v19 v20
      offset 21, epoch 1: v21 v22 v23 v24 v25 v26 v27 v28 v29 v30 v31 v32 v33 v34 v35 v36 v37 v38
      offset 39, epoch 1: v39 v40 v41 v42 v43 v44 v45 v46 v47 v48 v49 v50 v51 v52 v53 v54 v55 v56
      offset 57, epoch 1: v57 v58 v59 v60 v61 v62 v63 v64 v65 v66 v67 v68 v69 v70 v71 v72 v73 v74
      offset 75, epoch 1: v75 v76 v77 v78 v79 v80 v81 v82 v83 v84 v85 v86 v87 v88 v89 v90 v91 v92
      offset 93, epoch 1: v93 v94 v95 v96 v97 v98 v99
      offset 100, epoch 2: w v100 v101
  r3: following r2 in epoch 2, 103 records, 103 committed
      the same log as r2
  sends: 1 acknowledged, 0 waiting, longest wait 1.280s
