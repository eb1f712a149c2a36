// An appliance and its log, with the default timing.
type Bench { unit: Appliance, log: List<Event> = [] }

fn wash(can_pause: Bool = true) -> Job {
  Job { surge_watts: 1500, steady_watts: 500, remaining: 30m, deadline: 1h, can_pause }
}

// Returns an appliance that was granted a turn at time 0.
fn granted(job: Job = wash(), priority: Priority = :optional) -> Bench {
  var bench = Bench { unit: Appliance { name: "washer", priority } }
  bench.unit.request(job)
  bench.unit.start(0s, edit bench.log)
  bench
}

// The supply has 200 W free.
fn Bench.hear(edit self, report: Report, now: Duration) { @unit.hear(report, 200, now, edit @log) }

fn Bench.pass_time(edit self, now: Duration) { @unit.pass_time(Timing {}, now, edit @log) }

fn Bench.waiting_job(self) -> Job {
  :waiting(job) = @unit.state else panic("it isn't waiting")
  job
}

test "the surge is counted until five seconds after the appliance says that it's running" {
  var bench = granted()
  bench.pass_time(8s)
  bench.hear(:running(500), 8s)
  bench.pass_time(12s)
  expect bench.unit.draw() == 1500
  bench.pass_time(13s)
  expect bench.unit.draw() == 500
  bench.hear(:done, 61m)
  expect bench.unit.state == :idle
  expect bench.log.last() == :finished(Finished { appliance: "washer", seconds_late: 60 })
}

test "a paused job resumes where it was, and an unbreakable one begins again" {
  can_pause = each(true, false)
  var bench = granted(wash(can_pause))
  bench.hear(:running(500), 0s)
  bench.pass_time(10m)
  bench.unit.interrupt(:supply_fell, 10m, edit bench.log)
  expect bench.unit.granted_watts() == 0 and bench.unit.draw() == 500
  bench.hear(:off, 11m)
  expect bench.waiting_job().remaining == if can_pause { 20m } else { 30m }
}

test "a start with no answer keeps its watts until the appliance is off, and is tried again" {
  var bench = granted()
  bench.pass_time(10s)
  expect not bench.unit.has_turn() and bench.unit.draw() == 1500
  bench.hear(:off, 11s)
  expect bench.waiting_job().failures == 1 and bench.unit.retry_at == 40s
}

test "only freeze protection is tried more than three times" {
  priority = each(Priority.all)
  var bench = granted(Job { ..wash(), failures: 2 }, priority)
  bench.hear(:failed, 1s)
  expect bench.unit.retry_at == 601s
  if priority is :freeze_protection {
    expect bench.waiting_job().failures == 3
  } else {
    expect bench.unit.state == :idle and bench.log.last() == :gave_up(About { appliance: "washer" })
  }
}

test "a late off doesn't free a new turn's watts, but switching off ends the job" {
  var bench = granted()
  bench.hear(:off, 1s)
  expect bench.unit.draw() == 1500
  bench.hear(:running(500), 2s)
  bench.hear(:off, 3s)
  expect bench.unit.state == :idle
}

test "repeating a request doesn't move its deadline back, skip its retry delay or fill the log" {
  var bench = granted()
  bench.hear(:failed, 1s)
  for _ in 0..2 {
    bench.unit.request(Job { ..wash(), deadline: 2h, remaining: 20m })
    bench.unit.postpone(:retry_delay, edit bench.log)
  }

  expect bench.waiting_job() is Job { deadline: 1h, remaining: 20m, failures: 1, .. }
  expect bench.unit.retry_at == 31s
  expect bench.log.count(event => event is :postponed(_)) == 1
}

fn Bench.was_stopped_for(self, reason: StopCause) -> Bool {
  @unit.state is :stopping(_) and @log.has(:stopped(Stopped { appliance: "washer", reason }))
}

test "an appliance that overruns is stopped after two minutes, and isn't run again" {
  var bench = granted()
  bench.hear(:running(500), 0s)
  bench.pass_time(32m - 1s)
  expect bench.unit.has_turn()
  bench.pass_time(32m)
  expect bench.was_stopped_for(:overrun) and bench.unit.draw() == 500
  bench.hear(:off, 33m)
  expect bench.unit.state == :idle
}

test "an appliance may draw more than it asked for, as long as that's free" {
  var bench = granted()
  bench.hear(:running(600), 0s)
  bench.pass_time(1m)
  expect bench.unit.granted_watts() == 600
  bench.hear(:running(700), 1m)
  expect bench.unit.granted_watts() == 700
  bench.hear(:running(901), 2m)
  expect bench.was_stopped_for(:overdraw) and bench.unit.draw() == 901
  bench.hear(:off, 2m)
  expect bench.waiting_job().steady_watts == 901
}

test "an appliance that runs without a turn is counted, and told to stop" {
  var bench = Bench { unit: Appliance { name: "washer", priority: :optional } }
  bench.hear(:running(800), 0s)
  expect bench.was_stopped_for(:no_turn) and bench.unit.draw() == 800
  for now in [10s, 20s] { bench.pass_time(now) }
  expect bench.unit.stuck_watts() == 800
  expect bench.log.count(event => event is :not_stopping(_)) == 1
}

test "a silent appliance keeps its watts until the meter shows that it's off" {
  var bench = granted()
  for now in [10s, 20s] { bench.pass_time(now) }
  bench.unit.check_meter(0, Timing {}, 69s, edit bench.log)
  bench.unit.check_meter(251, Timing {}, 70s, edit bench.log)
  expect bench.unit.draw() == 500
  bench.unit.check_meter(250, Timing {}, 70s, edit bench.log)
  expect bench.unit.draw() == 0 and bench.waiting_job().failures == 1
}

test "a repeated request may lower its figures, but not below one that was more than it asked for" {
  (reported_watts, counted_watts) = each((500, 100), (501, 501))
  var bench = granted()
  bench.hear(:running(reported_watts), 0s)
  bench.unit.interrupt(:making_room, 1s, edit bench.log)
  bench.hear(:off, 2s)
  bench.unit.request(Job { ..wash(), surge_watts: 100, steady_watts: 100 })
  job = bench.waiting_job()
  expect job.surge_watts == counted_watts and job.steady_watts == counted_watts
}

test "the next job is counted as it's requested, once the last one has finished" {
  var bench = granted()
  bench.hear(:running(700), 0s)
  bench.hear(each(:done, :off), 1s)
  bench.unit.request(wash())
  expect bench.waiting_job() == wash()
}

test "a stop doesn't cut short a surge that's longer than the time to answer" {
  timing = Timing { surge: 30s }
  var bench = granted()
  bench.hear(:running(500), 0s)
  bench.unit.interrupt(:reserve, 1s, edit bench.log)
  for now in [11s, 21s, 29s] { bench.unit.pass_time(timing, now, edit bench.log) }
  expect bench.unit.is_surging() and bench.unit.draw() == 1500
  bench.unit.pass_time(timing, 30s, edit bench.log)
  expect not bench.unit.is_surging() and bench.unit.draw() == 500
}

test "a surge is counted from the first report, even if that comes after a stop" {
  var bench = granted()
  bench.unit.interrupt(:reserve, 1s, edit bench.log)
  bench.hear(:running(500), 9s)
  bench.hear(:running(500), 12s)
  bench.pass_time(13s)
  expect bench.unit.is_surging() and bench.unit.draw() == 1500
  bench.pass_time(14s)
  expect not bench.unit.is_surging() and bench.unit.draw() == 500
}

test "however a job that can pause loses its turn, it's over if it has no time left" {
  (can_pause, now, remaining) =
    each<(Bool, Duration, Duration?)>((true, 30m - 1ms, 1ms), (true, 30m, none), (false, 31m, 30m))
  var bench = granted(wash(can_pause), each(Priority.all))
  bench.hear(:running(500), 0s)
  bench.pass_time(now)
  if each<Report?>(none, :failed, :running(2000)) is some(report) {
    bench.hear(report, now)
    expect bench.unit.retry_at == now + 30s
  } else {
    bench.unit.interrupt(:making_room, now, edit bench.log)
  }

  bench.hear(:off, now)
  expect bench.unit.next_job()?.remaining == remaining
}
