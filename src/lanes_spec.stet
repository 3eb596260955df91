// The words for the lanes' claims, and the lemmas that their proofs use.
part of lanes

// What the lanes have been asked to do.
spec data Work { hole: Hole, limits: Limits, added: List<Batch> }

spec fn Lanes.work(self) -> Work { Work { hole: @hole, limits: @limits, added: @added } }

spec fn Work.path(self, job: Job) -> Geodesic? {
  batch = try @added.get(job.batch)
  Geodesic { hole: @hole, launch: try batch.launches.get(job.index), limits: @limits }
}

spec fn Entry.has_true_fates(self, hole: Hole, limits: Limits) -> Bool {
  every index in 0..min(@fates.size, @batch.launches.size) {
    if @fates[index] is some(fate) {
      Geodesic { hole, launch: @batch.launches[index], limits }.ends_in(fate)
    }
  }
}

spec fn Entry.has_true_watches(self, hole: Hole, limits: Limits) -> Bool {
  every (index, retries), watch in @watches {
    if @batch.launches.get(index) is some(launch) {
      watch.is_of(Geodesic { hole, launch, limits }, retries)
    }
  }
}

// If a row of launches has been partly started, `next_up` holds that row's first attempts.
spec fn Entry.is_lined_up(self, next_up: Bank, hole: Hole, limits: Limits) -> Bool {
  first = @fates.size - @fates.size % lane_count
  first == @fates.size or every lane in 0..min(lane_count, @batch.launches.size - first) {
    next_up.slot(lane).holds(Flight(hole, @batch.launches[first + lane], limits, 0))
  }
}

// One lane of a team.
spec data Seat { slot: Slot, job: Job, is_busy: Bool }

spec fn Team.seat(self, lane: Lane) -> Seat {
  Seat { slot: @bank.slot(lane), job: @jobs[lane], is_busy: has_bit(@busy, lane) }
}

spec fn Team.differs_only_in(self, lane: Lane, before: Team) -> Bool {
  identical(@bank.hole, before.bank.hole)
    and identical(@bank.limits, before.bank.limits)
    and every other in 0..lane_count {
      other == lane or identical(@seat(other), before.seat(other))
    }
}

spec fn Work.reaches(self, job: Job, flight: Flight) -> Bool {
  @path(job) is some(path) and path.reaches(flight, job.retries)
}

spec fn Work.may_retry(self, job: Job) -> Bool {
  job.retries < @limits.retries
    and @path(job) is some(path)
    and path.reaches(path.attempt(job.retries + 1), job.retries + 1)
}

// The lane is idle, or holds a flight that the plain integrator reaches on the way through its job.
spec fn Work.is_on_course(self, seat: Seat) -> Bool {
  flight = seat.slot.flight(@hole)
  not seat.is_busy or (seat.slot.holds(flight) and @reaches(seat.job, flight))
}

// And that flight hasn't ended. Only such a lane is ever stepped, so none runs past its end.
spec fn Work.is_ready(self, seat: Seat) -> Bool {
  @is_on_course(seat) and (not seat.is_busy or ending(seat.slot.flight(@hole), @limits) is none)
}

// The lane is idle, or is halfway through a step of such a flight.
spec fn Work.is_midway(self, seat: Seat) -> Bool {
  not seat.is_busy or any flight: Flight {
    seat.slot.has_tried(flight) and @reaches(seat.job, flight) and ending(flight, @limits) is none
  }
}

spec fn Work.suits(self, bank: Bank) -> Bool {
  identical(bank.hole, @hole) and identical(bank.limits, @limits)
}

spec fn Work.is_settled(self, team: Team) -> Bool {
  @suits(team.bank) and every lane in 0..lane_count { @is_ready(team.seat(lane)) }
}

spec fn Work.is_unsettled(self, team: Team) -> Bool {
  @suits(team.bank) and every lane in 0..lane_count { @is_midway(team.seat(lane)) }
}

// The lanes in `due` have yet to be judged.
spec fn Work.is_settled_but_for(self, team: Team, due: LaneSet) -> Bool {
  @suits(team.bank) and every lane in 0..lane_count {
    @is_on_course(team.seat(lane)) and (has_bit(due, lane) or @is_ready(team.seat(lane)))
  }
}

proof fn adding_keeps_teams(work: Work, batch: Batch, settled: Team, unsettled: Team) {
  require work.is_settled(settled), work.is_unsettled(unsettled)

  spec more = Work { ..work, added: work.added + [batch] }
  claim more.is_settled(settled)
  claim more.is_unsettled(unsettled)
}

proof fn seat_moves(work: Work, seat: Seat, flight: Flight) {
  require work.is_on_course(seat),
    seat.is_busy,
    seat.slot.shows(flight),
    identical(flight.hole, work.hole)
  claim identical(flight, seat.slot.flight(work.hole))
  claim work.path(seat.job) is some(path) and path.moves_from(flight, seat.job.retries)

  if work.path(seat.job) is some(path) { path_moves(path, flight, seat.job.retries) }
}

proof fn trying_unsettles(work: Work, before: Team, team: Team) {
  require work.is_settled(before),
    work.suits(team.bank),
    team.jobs == before.jobs,
    team.busy == before.busy
  require team.busy == 0 or every lane in 0..lane_count {
    if before.bank.is_settled(lane) { team.bank.slot(lane).has_tried(before.bank.flight_in(lane)) }
  }

  claim work.is_unsettled(team)
}

proof fn settling_moves_on(work: Work, before: Team, team: Team, due: LaneSet) {
  require work.is_unsettled(before),
    work.suits(team.bank),
    team.jobs == before.jobs,
    team.busy == before.busy
  require team.bank.has_settled(before.bank, due)
  claim work.is_settled_but_for(team, due & team.busy)

  prove every lane in 0..lane_count {
    every flight: Flight {
      if before.bank.slot(lane).has_tried(flight)
          and work.reaches(team.jobs[lane], flight)
          and ending(flight, work.limits) is none {
        work.is_on_course(team.seat(lane))
          and (has_bit(due, lane) or work.is_ready(team.seat(lane)))
      }
    }
  } by {
    if work.path(team.jobs[lane]) is some(path) {
      path_moves(path, flight, team.jobs[lane].retries)
    }

    prove identical(team.bank.slot(lane).flight(work.hole), Flight {
      ..flight,
      progress: flight.advance(),
    })
  }
}
