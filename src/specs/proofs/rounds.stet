// Why every command keeps `is_orderly` true: an instrument's bookkeeping matches its log.
part of rounds

pub spec fn matches_log(state: State, name: Name, it: Instrument) -> Bool {
  jobs_match(state, name, it) and stretch_matches(state, name, it) and match it.due.first() {
    none => is_between_rounds(state, name, it)
    some(:blank) if not it.is_busy => stretch_leads_to(state, name, it, it.last_job + 1)
    some(_) => any first: JobNumber { is_in_round(state, name, it, first) }
  }
}

spec fn last_answered(it: Instrument) -> Int {
  if it.is_busy { it.last_job - 1 } else { it.last_job }
}

spec fn jobs_match(state: State, name: Name, it: Instrument) -> Bool {
  every number: Int {
    status = status_at(state, name, number)
    (status is not none) == (1 <= number <= it.last_job)
      and (status is some(:open)) == (it.is_busy and number == it.last_job)
      and (status is some(:provisional)) == is_held(it, number)
  }
}

spec fn is_held(it: Instrument, number: Int) -> Bool {
  it.held.first() is some(first) and first <= number < first + it.held.size
}

// The held jobs come one after another, straight after a good round.
spec fn stretch_matches(state: State, name: Name, it: Instrument) -> Bool {
  first = it.held.first() else return true
  status_at(state, name, first - 1) is some(:passed(true))
    and every i, number in it.held { number == first + i }
}

spec fn is_between_rounds(state: State, name: Name, it: Instrument) -> Bool {
  (if it.is_busy {
    job_at(state, name, it.last_job)?.material is some(:ore(_, _))
  })
    and match it.held.first() {
      some(first) => first + it.held.size == last_answered(it) + 1
      none => not it.is_trusted or status_at(state, name, last_answered(it)) is some(:passed(true))
    }
}

// At most one spoiled job lies between the held jobs and the round that begins at `blank`.
spec fn stretch_leads_to(state: State, name: Name, it: Instrument, blank: Int) -> Bool {
  first = it.held.first() else return true
  end = first + it.held.size
  blank == end or (blank == end + 1 and status_at(state, name, end) is some(:spoiled))
}

// The controls that have passed and those that are due make up the round that begins at `first`.
spec fn is_in_round(state: State, name: Name, it: Instrument, first: Int) -> Bool {
  next = last_answered(it) + 1
  last = round_end(state, name, first)
  first <= it.last_job
    and first < last
    and next + it.due.size == last + 1
    and stretch_leads_to(state, name, it, first)
    and (every number in first..it.last_job + 1 { is_as_planned(state, name, first, number) })
    and (every number in first..next { status_at(state, name, number) is some(:passed(false)) })
    and every i, control in it.due { is_planned(state, name, first, next + i, control) }
}

// Only this instrument's bookkeeping and jobs change, and its jobs only as they may.
pub spec fn is_step(before: State, after: State, name: Name) -> Bool {
  (every other: Name {
    if other != name {
      after.instruments.row(other) == before.instruments.row(other)
    }
  })
    and every key: JobKey {
      if key.0 != name {
        after.jobs.row(key) == before.jobs.row(key)
      } else if before.jobs.row(key) is some(was) {
        after.jobs.row(key) is some(job) and audit.job_may_become(was, job)
      }
    }
}

spec fn log_grows(before: State, after: State, name: Name) -> Bool {
  every number: Int {
    if job_at(before, name, number) is some(was) {
      job_at(after, name, number) is some(job)
        and job.material == was.material
        and job.standards == was.standards
        and (was.status is :open | :provisional or job.status == was.status)
    }
  }
}

proof fn round_end_stays(before: State, after: State, name: Name, last: Int) {
  require log_grows(before, after, name), ends_good_round(before, name, last)
  claim ends_good_round(after, name, last)
}

proof fn stays_justified(before: State, after: State, name: Name, number: Int) {
  require log_grows(before, after, name), is_justified(before, name, number)
  require status_at(after, name, number) == status_at(before, name, number)
  claim is_justified(after, name, number)

  if status_at(before, name, number) is some(:passed(true)) {
    round_end_stays(before, after, name, number)
  }
}

proof fn same_log_matches(before: State, after: State, name: Name, it: Instrument) {
  require every number: Int { job_at(after, name, number) == job_at(before, name, number) }
  require matches_log(before, name, it)
  claim matches_log(after, name, it)
}

// A step only has to account for its own instrument, and for the statuses that it changes.
proof fn step_keeps_order(before: State, after: State, name: Name) {
  require is_orderly(before), is_step(before, after, name)
  require matches_log(after, name, instrument_of(after, name))
  require every number: Int {
    if status_at(after, name, number) != status_at(before, name, number) {
      is_justified(after, name, number)
    }
  }

  claim is_orderly(after)

  prove every other: Name {
    every number: Int { is_justified(after, other, number) }
  } by {
    stays_justified(before, after, other, number)
  }

  prove every other: Name { matches_log(after, other, instrument_of(after, other)) } by {
    same_log_matches(before, after, other, instrument_of(before, other))
  }
}

// Handing out a job.
pub spec fn opens_job(before: State, after: State, name: Name) -> Bool {
  (was, it) = (instrument_of(before, name), instrument_of(after, name))
  job = job_at(after, name, it.last_job) else return false
  is_step(before, after, name)
    and not was.is_busy
    and it.is_busy
    and it.last_job == was.last_job + 1
    and it.held == was.held
    and job.status is :open
    and (every number: Int {
      if number != it.last_job { job_at(after, name, number) == job_at(before, name, number) }
    })
    and match job.material {
      :ore(_, _) => was.is_trusted and was.due.is_empty() and it.due.is_empty()
      :control(:standard(standard)) => it.due == was.due and it.due.first() == :standard(standard)
      :control(:blank) => was.due.first() is none | some(:blank)
        and not job.standards.is_empty()
        and it.due.size == 1 + job.standards.size
        and it.due[0] is :blank
        and every i, standard in job.standards { it.due[i + 1] == :standard(standard) }
    }
}

pub proof fn opening_keeps_order(before: State, after: State, name: Name) {
  require is_orderly(before), opens_job(before, after, name)
  claim is_orderly(after)

  step_keeps_order(before, after, name)
}

// The open job, if there is one, gets the status `answer`, and the held jobs get `fate`.
pub spec fn closes_job(
  before: State,
  after: State,
  name: Name,
  answer: Status,
  fate: Status,
) -> Bool {
  (was, it) = (instrument_of(before, name), instrument_of(after, name))
  is_step(before, after, name)
    and not it.is_busy
    and it.last_job == was.last_job
    and every number: Int {
      status_at(after, name, number)
        == if was.is_busy and number == was.last_job {
          some(answer)
        } else if was.held.any(held => held == number) {
          some(fate)
        } else {
          status_at(before, name, number)
        }
    }
}

// What every closing step knows.
proof fn closing_facts(before: State, after: State, name: Name, answer: Status, fate: Status) {
  require is_orderly(before), closes_job(before, after, name, answer, fate)

  spec was = instrument_of(before, name)
  claim matches_log(before, name, was) and log_grows(before, after, name)
  claim every number: Int { is_justified(before, name, number) }
  claim every number: Int {
    status_at(after, name, number)
      == if was.is_busy and number == was.last_job {
        some(answer)
      } else if is_held(was, number) {
        some(fate)
      } else {
        status_at(before, name, number)
      }
  }

  prove every number: Int { was.held.any(held => held == number) == is_held(was, number) } by {
    if is_held(was, number) { prove was.held[number - was.held[0]] == number }
  }
}

pub spec fn distrusts(before: State, after: State, name: Name, answer: Status) -> Bool {
  it = instrument_of(after, name)
  answer is :failed(_) | :expired
    and closes_job(before, after, name, answer, :doubted)
    and not it.is_trusted
    and it.due.is_empty()
}

pub proof fn distrust_keeps_order(before: State, after: State, name: Name, answer: Status) {
  require is_orderly(before), distrusts(before, after, name, answer)
  claim is_orderly(after)

  closing_facts(before, after, name, answer, :doubted)
  step_keeps_order(before, after, name)
}

pub spec fn answers_ore(before: State, after: State, name: Name, answer: Status) -> Bool {
  (was, it) = (instrument_of(before, name), instrument_of(after, name))
  closes_job(before, after, name, answer, :provisional)
    and was.is_measuring_ore()
    and match answer {
      :provisional => it.held == was.held + [was.last_job] and it.due.is_empty()
      :spoiled => it.held == was.held and it.due == [:blank]
      else => false
    }
}

pub proof fn ore_keeps_order(before: State, after: State, name: Name, answer: Status) {
  require is_orderly(before), answers_ore(before, after, name, answer)
  claim is_orderly(after)

  step_keeps_order(before, after, name)
}

pub spec fn passes_control(before: State, after: State, name: Name, ends_round: Bool) -> Bool {
  (was, it) = (instrument_of(before, name), instrument_of(after, name))
  was.is_measuring_control()
    and it.due == was.due[1..]
    and ends_round == it.due.is_empty()
    and if ends_round {
      closes_job(before, after, name, :passed(true), :released) and it.held.is_empty()
    } else {
      closes_job(before, after, name, :passed(false), :provisional) and it.held == was.held
    }
}

proof fn round_goes_on(before: State, after: State, name: Name, first: JobNumber) {
  require is_orderly(before), passes_control(before, after, name, false)
  require is_in_round(before, name, instrument_of(before, name), first)
  claim is_orderly(after)

  closing_facts(before, after, name, :passed(false), :provisional)
  prove is_in_round(after, name, instrument_of(after, name), first)
  step_keeps_order(before, after, name)
}

proof fn round_ends(before: State, after: State, name: Name, first: JobNumber) {
  require is_orderly(before), passes_control(before, after, name, true)
  require is_in_round(before, name, instrument_of(before, name), first)
  claim is_orderly(after)

  (was, it) = (instrument_of(before, name), instrument_of(after, name))
  closing_facts(before, after, name, :passed(true), :released)

  // Nothing more is due, so the round is whole.
  prove round_end(after, name, first) == it.last_job

  // All of it passed, so it closes the stretch that the last one opened.
  prove is_good_round(after, name, first)
  if was.held.first() is some(oldest) { prove is_good_stretch(after, name, oldest - 1, first) }

  step_keeps_order(before, after, name)
}

pub proof fn passing_keeps_order(before: State, after: State, name: Name, ends_round: Bool) {
  require is_orderly(before), passes_control(before, after, name, ends_round)
  claim is_orderly(after)

  was = instrument_of(before, name)
  prove every first: JobNumber {
    if is_in_round(before, name, was, first) { is_orderly(after) }
  } by {
    if ends_round {
      round_ends(before, after, name, first)
    } else {
      round_goes_on(before, after, name, first)
    }
  }
}

pub proof fn answer_keeps_order(before: State, after: State, name: Name, answer: Status) {
  require is_orderly(before)
  require match answer {
    :passed(ends_round) => passes_control(before, after, name, ends_round)
    :failed(_) => distrusts(before, after, name, answer)
    else => answers_ore(before, after, name, answer)
  }

  claim is_orderly(after)
  claim if answer is :passed(true) { releases_all(before, after, name) }

  if answer is :passed(ends_round) {
    passing_keeps_order(before, after, name, ends_round)
  } else if answer is :failed(_) {
    distrust_keeps_order(before, after, name, answer)
  } else {
    ore_keeps_order(before, after, name, answer)
  }
}

pub proof fn open_job_is_last(state: State, key: JobKey) {
  require is_orderly(state), state.jobs.row(key)?.status is some(:open)

  spec it = instrument_of(state, key.0)
  claim it.is_busy and key.1 == it.last_job
}

// For a change that touches no job or instrument, such as one to the samples or the events.
pub proof fn same_log_keeps_order(before: State, after: State) {
  require identical(after.jobs, before.jobs), identical(after.instruments, before.instruments)
  claim if is_orderly(before) { is_orderly(after) }

  if is_orderly(before) {
    unfold is_orderly(before)
    step_keeps_order(before, after, "any")  // No instrument has changed, so any name will do.
  }
}

// Both have the same jobs in hand, though one that has none may have forgotten its round.
pub spec fn has_same_work(was: Instrument, it: Instrument) -> Bool {
  it.last_job == was.last_job
    and it.is_busy == was.is_busy
    and it.held == was.held
    and it.deadline == was.deadline
    and ((it.is_trusted == was.is_trusted and it.due == was.due)
      or (not it.is_trusted and it.due.is_empty()))
}

pub proof fn standing_doesnt_matter(before: State, after: State, name: Name) {
  require identical(after.jobs, before.jobs)
  require after.instruments.differs_only_at(before.instruments, name)
  require has_same_work(instrument_of(before, name), instrument_of(after, name))
  claim if is_orderly(before) { is_orderly(after) }

  if is_orderly(before) {
    unfold is_orderly(before)
    step_keeps_order(before, after, name)
  }
}

pub proof fn released_is_between_rounds(state: State, name: Name, number: Int) {
  require is_orderly(state), status_at(state, name, number) is some(:released)
  claim is_between_good_rounds(state, name, number)
}

// If a job still has its sample, a good round lies between it and any later failure.
pub proof fn good_round_comes_first(state: State, name: Name, earlier: Int, failure: Int) {
  require is_orderly(state), earlier < failure
  require status_at(state, name, earlier) is some(:open | :provisional | :released)
  require status_at(state, name, failure) is some(:failed(_) | :expired)
  claim any number in earlier..failure { ends_good_round(state, name, number) }

  // No failure comes after a job that's still open or held, so this one was released.
  prove status_at(state, name, earlier) is some(:released)

  // The round that released it has to end before the failure.
  released_is_between_rounds(state, name, earlier)
}

pub proof fn pending_jobs_are_known(state: State, name: Name) {
  spec it = instrument_of(state, name)
  claim if is_orderly(state) {
    every number: Int {
      if status_at(state, name, number) is some(:provisional) {
        it.held.any(held => held == number)
      }
    }
  }

  claim if is_orderly(state) and not it.is_busy and it.held.is_empty() {
    has_nothing_pending(state, name)
  }

  if is_orderly(state) {
    prove every number: Int {
      if is_held(it, number) { it.held[number - it.held[0]] == number }
    }
  }
}
