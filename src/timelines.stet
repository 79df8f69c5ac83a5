// An index of when something happened to each part, such as a pass, so that judging a session
// doesn't have to read through years of tests.
import ./records { Part }

pub data Event { part: Part, at: Moment }

pub type Timelines { times: Map<Part, List<Moment>> }
  claim every _, moments in @times { moments.is_sorted() }

pub spec fn Timelines.has(self, part: Part, at: Moment) -> Bool { lists(@times, part, at) }

spec fn lists(times: Map<Part, List<Moment>>, part: Part, at: Moment) -> Bool {
  times.get(part) is some(moments) and moments.has(at)
}

pub fn Timelines.of(events: [Event]) -> Timelines {
  claim every part: Part, at: Moment { result.has(part, at) == events.has(Event { part, at }) }

  var times = Map<Part, List<Moment>>()
  for done, event in events {
    invariant every part: Part, at: Moment {
      lists(times, part, at) == events[..done].has(Event { part, at })
    }

    times.get_or_insert(event.part, []).push(event.at)
  }

  for _, edit moments in times {
    invariant every part: Part, at: Moment {
      lists(times, part, at) == events.has(Event { part, at })
    }

    moments.sort()
  }

  Timelines { times }
}

// Returns the part's first event at or after `from`.
pub fn Timelines.first_from(self, part: Part, from: Moment) -> Moment? {
  claim if result is some(first) { @has(part, first) and first >= from }
  claim every at: Moment {
    if @has(part, at) and at >= from { result is some(first) and first <= at }
  }

  moments = try @times.get(part)
  moments.get(moments.partition_point(at => at < from))
}

// Returns the part's last event at or before `until`.
pub fn Timelines.last_until(self, part: Part, until: Moment) -> Moment? {
  claim if result is some(last) { @has(part, last) and last <= until }
  claim every at: Moment {
    if @has(part, at) and at <= until { result is some(last) and last >= at }
  }

  moments = try @times.get(part)
  moments.get(moments.partition_point(at => at <= until) - 1)
}

// Returns the part's last event before `end`, and not at it.
pub fn Timelines.last_before(self, part: Part, end: Moment) -> Moment? {
  claim if result is some(last) { @has(part, last) and last < end }
  claim every at: Moment {
    if @has(part, at) and at < end { result is some(last) and last >= at }
  }

  moments = try @times.get(part)
  moments.get(moments.partition_point(at => at < end) - 1)
}

// Both ends are included.
pub fn Timelines.has_between(self, part: Part, from: Moment, until: Moment) -> Bool {
  claim result == any at: Moment { @has(part, at) and from <= at <= until }

  @first_from(part, from) is some(first) and first <= until
}

pub fn Timelines.last(self, part: Part) -> Moment? {
  claim if result is some(last) { @has(part, last) }
  claim every at: Moment {
    if @has(part, at) { result is some(last) and last >= at }
  }

  @times.get(part)?.last()
}
