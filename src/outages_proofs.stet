// The terms and lemmas of the claims about outages.
part of outages

// Each of the `longer` differs from its own in `shorter` only in that it may end later.
pub spec fn prolongs(longer: [Downtime], shorter: [Downtime]) -> Bool {
  longer.size == shorter.size and every index, downtime in shorter {
    longer[index].until >= downtime.until
      and longer[index] == Downtime { ..downtime, until: longer[index].until }
  }
}

// Unlike `downtimes`, this can't run out of memory.
pub spec fn downtimes_of(all: [Outage], cutoff: Cutoff) -> [Downtime] {
  all.flat_map(outage => outage.affected.map(gap => outage.downtime(gap, cutoff)))
}

pub proof fn until_back_only_prolongs(all: [Outage]) {
  claim prolongs(downtimes_of(all, :until_back), downtimes_of(all, :outage_end))
}
