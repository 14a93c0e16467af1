// The shapes in which earlier releases saved the ledger. They're converted as they're read.
import bytes { Bytes }
import sorted { SortedMap }
import ./blind_spots { BlindSpots }
import ./heirs { FreshFile, Heirs }
import ./ledger { Entry, IgnoredName, Incident, Record, State }
import ./lost_folders { LostFolders }
import ./patterns { Pattern }
import ./store { FileId, first_budget }
import ./trail { Trail }
import ./verdict { LostName }
import ./watched { WatchedFolder }

pub data LedgerV1 {
  records: Map<FileId, Record> = Map(),
  entries: SortedMap<Text, Entry> = SortedMap.new(),
  problems: SortedMap<Text, Text> = SortedMap.new(),
  incidents: List<Incident> = [],
  lost_folders: LostFolders = LostFolders.new(),
  last_id: FileId = FileId(0),
  budget: Size = first_budget,
  last_incident: Int = 0,
  successors: Map<Text, FreshFile> = Map(),
  has_looked: Bool = false,
  heirs: Heirs = Heirs.new(),
  trail: Trail = Trail.new(),
  last_look: Moment? = none,
  blind_spots: BlindSpots = BlindSpots.new(),
  folder: WatchedFolder? = none,
  ignoring: List<Pattern> = [],
  is_budget_known: Bool = true,
}

pub LedgerV1 is Bytes

pub data RecordV1 {
  state: State,
  arrived: Moment?,
  former: LostName? = none,
  aliases: List<LostName> = [],
  linked_at: Moment? = none,
  missed_in: Int = 0,
  was_set_aside: Bool = false,
  ignored_name: IgnoredName? = none,
  was_unlinked: Bool = false,
  past_names: List<LostName> = [],
  was_leftover: Bool = false,
  was_replaced_first: Bool? = none,
}

pub RecordV1 is Bytes
