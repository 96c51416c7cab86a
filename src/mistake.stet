// Something to mend in the pseudocode or in a keyword file. Lines are counted from 1.
pub data Mistake { line: Int, message: Text }
