// The examples, for tests to start from.
import json
import ./clusters { Cluster }
import ./computations { Computation }

pub const ocean_json: Str = embed "../examples/ocean.json"
pub const aurora_json: Str = embed "../examples/aurora.json"
pub const boreas_json: Str = embed "../examples/boreas.json"

pub fn ocean() -> Computation { json.decode_strict<Computation>(ocean_json) }
pub fn aurora() -> Cluster { json.decode_strict<Cluster>(aurora_json) }
pub fn boreas() -> Cluster { json.decode_strict<Cluster>(boreas_json) }
