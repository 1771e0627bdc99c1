import ./helpers/garage { on_day }
import ./helpers/surveying { exactly_at, job_at, job_on }

fn top_up(since: F64, until: F64) -> Cut {
  Cut { since: on_day(since), time: on_day(until), cause: :top_up }
}

fn with_jobs(take found: List<Cut>, jobs: [Job]) -> List<(Moment, Cause)> {
  for job in jobs { add_job(edit found, job, []) }
  found.map(cut => (cut.time, cut.cause))
}

test "a repair is the day's last top-up, or else one within half a day" {
  repair = job_on(5, :repair)
  cause = Cause.repair(on_day(5.0))
  expect with_jobs([top_up(5.2, 5.3), top_up(5.6, 5.7), top_up(6.2, 6.3)], [repair])
    == [(on_day(5.3), :top_up), (on_day(5.7), cause), (on_day(6.3), :top_up)]
  expect with_jobs([top_up(6.2, 6.3)], [repair]) == [(on_day(6.3), cause)]
  expect with_jobs([top_up(6.45, 6.7)], [repair]) == [(on_day(6.7), cause)]
  expect with_jobs([top_up(6.6, 6.7)], [repair]) == [(on_day(5.99), cause), (on_day(6.7), :top_up)]
}

test "a repair isn't lost to a top-up beside it, nor counted twice" {
  repair = job_at(exactly_at(on_day(5.5)), :repair)
  expect with_jobs([], [repair, repair, job_at(exactly_at(on_day(5.6)), :top_up)])
    == [(on_day(5.5), :repair(on_day(5.5)))]
}

test "two repairs in one gap of the log stay apart, and in order" {
  expect with_jobs(
    [top_up(1.0, 9.0)],
    [job_at(exactly_at(on_day(3.0)), :repair), job_at(exactly_at(on_day(3.2)), :repair)],
  ) == [(on_day(3.0), :repair(on_day(3.0))), (on_day(3.2), :repair(on_day(3.2)))]
}
