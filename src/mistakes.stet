// What's wrong with a wedding file or an old chart. Lines count from 1.

pub data Mistake { line: Int, message: Text }
pub data Mistakes { all: List<Mistake> }
