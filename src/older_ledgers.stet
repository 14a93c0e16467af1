// The shapes in which earlier releases saved the ledger. They're converted as they're read.
import bytes { Bytes }
import ./ledger { IgnoredName, State }
import ./verdict { LostName }

pub data RecordV1 {
  state: State,
  arrived: Moment?,
  former: LostName? = none,
  aliases: List<LostName> = [],
  linked_at: Moment? = none,
  missed_in: Int = 0,
  was_set_aside: Bool = false,
  ignored_name: IgnoredName? = none,
  was_unlinked: Bool = false,
  past_names: List<LostName> = [],
  was_leftover: Bool = false,
  was_replaced_first: Bool? = none,
}

pub RecordV1 is Bytes
