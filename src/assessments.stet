// A teacher's word on what rank a student was on one day.
import time
import ./games { EntryId, Name }
import ./ranks { Rank }

// An assessment in a fit. These sort by student, then by date and then by id.
pub data Assessed { name: Name, day: time.Date, id: EntryId, rank: Rank }
pub Assessed is Ordered
