// Configs for the tests that share them.
import ./replica { Config }

pub const two_of_three = Config { replica_count: 3, minimum: 2 }

type FewReplicas = Size where 1 <= it <= 5

// A test's parameter for any cluster of up to five replicas, with any minimum.
pub data SmallCluster { replica_count: FewReplicas, spare: u8 }

pub fn SmallCluster.config(self) -> Config {
  Config { replica_count: @replica_count, minimum: Size(@replica_count - @spare % @replica_count) }
}
