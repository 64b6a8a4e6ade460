// A teacher's word on what rank a student was on one day.
import time
import ./names { EntryId, Name }
import ./ranks { Rank }

pub data Assessment { day: time.Date, name: Name, rank: Rank }

// An assessment in a fit, with its id. These sort by student, then by date and then by id.
pub data Assessed { name: Name, day: time.Date, id: EntryId, rank: Rank }
pub Assessed is Ordered

pub fn Assessment.with_id(self, id: EntryId) -> Assessed {
  Assessed { name: @name, day: @day, id, rank: @rank }
}

// The order of entry leaves no trace once they're sorted.
pub proof fn order_is_ignored(a: [Assessed], b: [Assessed]) {
  require is_permutation(a, b), a.size <= 1 << 48

  claim identical(a.sorted(), b.sorted())
}
