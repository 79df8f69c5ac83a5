import ./records { Kind }
import ./samples { part_named }

type Minute = Int where 0 <= it <= 9

fn part_of(kind: Kind) -> Part { part_named(kind, "a") }

fn moment(minute: Minute) -> Moment { Moment.epoch() + 1m * minute }

test "lookups agree with a search of the plain list" (
  entries: List<(Kind, Minute)>,
  kind: Kind,
  from: Minute,
  until: Minute,
) {
  timelines = Timelines.of(entries.map(((of, at)) => Event { part: part_of(of), at: moment(at) }))
  own = entries.filter(entry => entry.0 == kind).map(entry => moment(entry.1))
  (part, start, end) = (part_of(kind), moment(from), moment(until))
  expect timelines.first_from(part, start) == own.filter(at => at >= start).min()
  expect timelines.last_until(part, end) == own.filter(at => at <= end).max()
  expect timelines.last_before(part, end) == own.filter(at => at < end).max()
  expect timelines.has_between(part, start, end) == own.any(at => start <= at <= end)
}
