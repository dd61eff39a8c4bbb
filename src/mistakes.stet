// How wrong input is refused.

// Something wrong in a file or in a group for --hire, worded for the person who wrote it.
pub data Mistake { message: Text, line: Int? = none }
