// A model stands for one of a team's classifiers.

pub type ModelName = Text where 1 <= it.size <= 200
pub type ClassCount = Int where 2 <= it <= 1_000

pub data Model { name: ModelName, class_count: ClassCount }
