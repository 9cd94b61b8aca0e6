// How much of the metal an operation may lose.
import server/store
import ./units { Share }

pub type Operation { pub readonly ceiling: Share }  // The owner sets this.

pub Operation is store.Row

pub fn Operation.new(ceiling: Share) -> Operation { Operation { ceiling } }

// The most that the work can explain.
pub fn Operation.limit(self) -> Share { @ceiling }
