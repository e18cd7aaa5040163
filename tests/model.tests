// Compares the registry with a slow model, which keeps a log of all that has happened and works out
// each answer from that. The model counts microseconds, and calls none of the package's code.
import bytes
import cooling { Holding, Name, Policy, Refusal, Registry, Resting, Retired, Status }
import random

// With so few of each, steps often collide. An id or a name is too long to turn up in saved
// bytes by chance.
table Who | id: Str {
  ann     | "account-of-ann"
  bob     | "account-of-bob"
  cy      | "account-of-cy"
}

type Word = oak | elm | ash | fir | yew

type Step =
  | take_name(Who, Word)
  | release(Who, Word)
  | rename(Who, Word, Word)
  | close(Who)
  | merge(Who, Who)
  | look_up(Word)
  | sweep
  | restart
  | wait(Ticks)
  | go_back(Ticks)
  | misdate_next(Slip)

// How far off a wrong date is, in ticks.
table Slip  | ticks: Int {
  far_early | -1000
  early     | -10
  late      | 10
  far_late  | 1000
}

type Ticks = Int where 0 <= it <= 6
type Span = Int where 0 <= it <= 8
type Percent = Int where 0 <= it <= 300
type Cap = Int where 1 <= it <= 3

// The shortest tick shows how a share is rounded, and with the longest, names are held for years.
table Tick    | micros: Int {
  microsecond | 1
  hour        | 3_600_000_000
  season      | 90 * 24 * 3_600_000_000
}

// A policy, in ticks. Each of the three rests is given by how far it exceeds the one before, so
// that all of these are valid, and some have ties.
data Rules {
  tick: Tick,
  to_shortest: Span,
  to_longest_earned: Span,
  to_longest: Span,
  quiet_ticks: Span,
  percent: Percent,
  cap: Cap,
}

fn Rules.shortest(self) -> Int { (1 + @to_shortest) * @tick.micros }
fn Rules.longest_earned(self) -> Int { @shortest() + @to_longest_earned * @tick.micros }
fn Rules.longest(self) -> Int { @longest_earned() + @to_longest * @tick.micros }
fn Rules.quiet(self) -> Int { @quiet_ticks * @tick.micros }

type Action = took(Who) | gave_up(Word?) | moved_to(Who) | retired | looked_up | forgotten
data Event { time: Int, word: Word, action: Action }
data Model { rules: Rules, log: List<Event> = [] }

// What a call returns.
type Reply =
  | done
  | refused(Refusal)
  | rests_until(Moment)
  | closed(Map<Name, Moment>)
  | found(Status)
  | swept(Int)

// This is before every call, so a rest shows then unless it has been forgotten.
const dawn = -(1 << 58)

// What the log says of one name. `left_at` is where in the log its owner last gave it up. A
// name that rests with no owner is retired.
data Story {
  owner: Who? = none,
  is_held: Bool = false,
  since: Int = 0,
  until: Int = dawn,
  time_held: Int = 0,
  left_at: Int = 0,
}

fn Story.is_resting(self, now: Int) -> Bool { not @is_held and now < @until }

// How long a name has been held if it's given up now, and when the rest that it's due would end.
fn Story.due(self, rules: Rules, now: Int) -> (Int, Int) {
  time_held = @time_held + (now - @since)
  share = Int(i128(time_held) * i128(rules.percent) / 100)
  earned = min(rules.shortest() + share, rules.longest_earned())
  (time_held, max(@until, now + earned))
}

fn Story.is_too_early(self, rules: Rules, now: Int) -> Bool {
  now < @since or @due(rules, now).1 > now + rules.longest()
}

// Searches for the first date that isn't too early, given one that is.
fn Story.first_date_in_time(self, rules: Rules, now: Int) -> Int {
  var early = now, late = max(@since, @until)
  while late - early > 1 {
    middle = early + (late - early) / 2
    if @is_too_early(rules, middle) { early = middle } else { late = middle }
  }

  late
}

fn Model.story(self, word: Word) -> Story {
  var story = Story {}
  for at, event in @log {
    if event.word != word { continue }
    match event.action {
      :took(who) => {
        if not story.is_resting(event.time) { story = Story {} }
        story = Story { ..story, owner: who, is_held: true, since: event.time }
      }
      :gave_up(_) => {
        (time_held, until) = story.due(@rules, event.time)
        story = Story { ..story, is_held: false, since: event.time, until, time_held, left_at: at }
      }
      :moved_to(who) => story.owner = who
      :retired => if story.is_held {
        story = Story { since: event.time, until: story.due(@rules, event.time).1 }
      } else {
        story = Story { since: story.since, until: story.until }
      }
      :looked_up => if story.is_resting(event.time) {
        wanted = max(story.until, event.time + @rules.quiet())
        story.until = min(wanted, story.since + @rules.longest())
      }
      :forgotten => story = Story {}
    }
  }

  story
}

fn Model.holds(self, who: Who, word: Word) -> Bool {
  story = @story(word)
  story.is_held and story.owner == who
}

fn Model.resting(self, who: Who, now: Int) -> List<Word> {
  Word.all.filter(word => {
    story = @story(word)
    story.owner == who and story.is_resting(now)
  })
}

// Follows an owner from the time that they left a name, through each of their later renames, and
// into each account that they've been merged into. They may no longer hold the name that it
// reaches.
fn Model.follow(self, left_at: Int) -> Word? {
  // A rename is logged as giving up one name and then taking the other.
  :gave_up(some(first)) = @log[left_at].action else return none
  :took(renamer) = @log[left_at + 1].action else panic("a rename takes a name")
  var word = first, who = renamer
  for at in left_at + 1..@log.size {
    if @log[at].word == @log[left_at].word and @log[at].action is :moved_to(into) { who = into }
    if @log[at].word == word
        and @log[at].action is :gave_up(some(next))
        and @log[at + 1].action == :took(who) {
      word = next
    }
  }

  word
}

// A registry only has a use for a name that's held or has a rest, or that an owner's rest leads to.
fn Model.needs(self, word: Word) -> Bool {
  @status(word, dawn) != :free or Word.all.any(other => {
    @status(other, dawn) is :resting(_) and @follow(@story(other).left_at) == word
  })
}

fn Model.status(self, word: Word, now: Int) -> Status {
  story = @story(word)
  who = story.owner else {
    return if now < story.until { :retired(Retired { until: moment(story.until) }) } else { :free }
  }

  if story.is_held {
    return :held(Holding { owner: who.id, since: moment(story.since) })
  }

  if now >= story.until { return :free }

  forwards_to: Name? = if @follow(story.left_at) is some(next) and @holds(who, next) {
    name_of(next)
  } else {
    none
  }

  :resting(Resting { last_owner: who.id, until: moment(story.until), forwards_to })
}

fn Model.take_name(edit self, who: Who, word: Word, now: Int) fails Refusal {
  story = @story(word)
  if @holds(who, word) { fail :already_yours }
  if story.is_held { fail :taken }
  if now < story.until and story.owner != who { fail :resting_until(moment(story.until)) }
  @log.push(Event { time: now, word, action: :took(who) })
}

// Tries the change on a copy, and keeps it if that leaves the owner within the cap. If they'd be
// over it at an earlier time, the first of their old rests to end is retired. The rules allow any
// of those in a tie, so the model prefers one that's in `retired`.
fn Model.give_up(
  edit self,
  who: Who,
  word: Word,
  successor: Word?,
  now: Int,
  retired: [Word],
) -> Reply fails Refusal {
  if not @holds(who, word) { fail :not_yours }
  if @story(word).is_too_early(@rules, now) {
    fail :too_early_until(moment(@story(word).first_date_in_time(@rules, now)))
  }

  if successor == word { fail :already_yours }

  var after = copy self
  after.log.push(Event { time: now, word, action: :gave_up(successor) })
  if successor is some(next) { after.take_name(who, next, now) }
  if after.resting(who, dawn).size > @rules.cap {
    first = @resting(who, dawn).min_by(rest => (@story(rest).until, not retired.has(rest)))
      else panic("the cap is 0")
    if after.resting(who, now).size > @rules.cap {
      fail :no_room_until(moment(@story(first).until))
    }

    after.log.push(Event { time: now, word: first, action: :retired })
  }

  self = after
  :rests_until(moment(@story(word).until))
}

fn Model.close(edit self, who: Who, now: Int) -> Reply fails Refusal {
  stories = Word.all.filter(word => @holds(who, word)).map(word => @story(word))
  var date = now
  while stories.first_where(story => story.is_too_early(@rules, date)) is some(story) {
    date = story.first_date_in_time(@rules, date)
  }

  if date != now { fail :too_early_until(moment(date)) }

  theirs = Word.all.filter(word => @story(word).owner == who)
  for word in theirs { @log.push(Event { time: now, word, action: :retired }) }
  retired = theirs.filter(word => @status(word, now) is :retired(_))
  :closed(Map.of(retired, word => (name_of(word), moment(@story(word).until))))
}

// Tries the merge on a copy, and keeps it if that leaves the account within the cap. While it would
// be over it at an earlier time, the first of its rests to end is retired, with ties as above.
fn Model.merge(edit self, duplicate: Who, into: Who, now: Int, retired: [Word]) fails Refusal {
  var after = copy self
  for word in Word.all.filter(word => @story(word).owner == duplicate) {
    after.log.push(Event { time: now, word, action: :moved_to(into) })
  }

  var date = now
  while after.resting(into, date).size > @rules.cap {
    date =
      after.resting(into, date).map(rest => @story(rest).until).min() else panic("the cap is 0")
  }

  if date != now { fail :no_room_until(moment(date)) }

  while after.resting(into, dawn).size > @rules.cap {
    first = after.resting(into, dawn).min_by(rest => (@story(rest).until, not retired.has(rest)))
      else panic("the cap is 0")
    after.log.push(Event { time: now, word: first, action: :retired })
  }

  self = after
}

fn Model.apply(edit self, step: Step, now: Int, retired: [Word]) -> Reply fails Refusal {
  match step {
    :take_name(who, word) => @take_name(who, word, now)
    :release(who, word) => return @give_up(who, word, none, now, retired)
    :rename(who, from, to) => return @give_up(who, from, to, now, retired)
    :close(who) => return @close(who, now)
    :merge(duplicate, into) => @merge(duplicate, into, now, retired)
    :look_up(word) => {
      @log.push(Event { time: now, word, action: :looked_up })
      return :found(@status(word, now))
    }
    :sweep => {
      ended = Word.all.filter(word => @status(word, dawn) != :free and @status(word, now) == :free)
      for word in ended { @log.push(Event { time: now, word, action: :forgotten }) }
      return :swept(ended.size)
    }
    :restart | :wait(_) | :go_back(_) | :misdate_next(_) => {}
  }

  :done
}

fn moment(micros: Int) -> Moment { Moment.epoch() + 1us * micros }
fn name_of(word: Word) -> Name { Name.exact("name-{word.name}") }

fn registry_with(rules: Rules) -> Registry {
  Registry.new(Policy {
    shortest_rest: 1us * rules.shortest(),
    earned_percent: rules.percent,
    longest_earned_rest: 1us * rules.longest_earned(),
    quiet_period: 1us * rules.quiet(),
    longest_rest: 1us * rules.longest(),
    max_resting: rules.cap,
  })
}

fn apply(edit registry: Registry, step: Step, now: Moment) -> Reply fails Refusal {
  match step {
    :take_name(who, word) => registry.claim(who.id, name_of(word), now)
    :release(who, word) => return :rests_until(registry.release(who.id, name_of(word), now))
    :rename(who, from, to) => {
      return :rests_until(registry.rename(who.id, name_of(from), name_of(to), now))
    }
    :close(who) => {
      ends = registry.close_account(who.id, now)
      expect not bytes.encode(registry).contains(who.id)
      return :closed(ends)
    }
    :merge(duplicate, into) => {
      registry.merge_account(duplicate.id, into.id, now)
      expect duplicate == into or not bytes.encode(registry).contains(duplicate.id)
    }
    :look_up(word) => return :found(registry.look_up(name_of(word), now))
    :sweep => return :swept(registry.sweep(now))
    :restart => {
      restored = bytes.try_decode<Registry>(bytes.encode(registry)) else panic("it reads back")
      expect restored == registry
      registry = restored
    }
    :wait(_) | :go_back(_) | :misdate_next(_) => {}
  }

  :done
}

fn expect_same_answers(registry: Registry, model: Model, now: Int) {
  for word in Word.all {
    expect registry.status(name_of(word), moment(now)) == model.status(word, now)
  }

  for who in Who.all {
    expect Set.of(registry.resting_names(who.id, moment(now)))
      == Set.of(model.resting(who, now).map(name_of))

    held = registry.held_names(who.id)
    expected = Word.all.filter(word => model.holds(who, word)).map(name_of)
    expect Set.of(held) == Set.of(expected) and held.size == expected.size
  }
}

fn expect_only_needed_names(registry: Registry, model: Model) {
  saved = bytes.encode(registry)
  for word in Word.all {
    expect saved.contains(name_of(word).text) == model.needs(word)
  }
}

fn compare(rules: Rules, steps: [Step]) {
  var registry = registry_with(rules), model = Model { rules }
  var clock = 0, slip = 0
  for step in steps {
    now = (clock + replace(edit slip, 0)) * rules.tick.micros
    reply = apply(edit registry, step, moment(now)) catch refusal { Reply.refused(refusal) }
    retired = Word.all.filter(word => registry.status(name_of(word), moment(dawn)) is :retired(_))
    expected = model.apply(step, now, retired) catch refusal { Reply.refused(refusal) }
    expect reply == expected

    if step is :sweep | :restart { expect_only_needed_names(registry, model) }
    match step {
      :wait(ticks) => clock += ticks
      :go_back(ticks) => clock -= ticks
      :misdate_next(wrong) => slip = wrong.ticks
      else => {}
    }

    for time in [clock * rules.tick.micros, dawn] { expect_same_answers(registry, model, time) }
  }
}

test "the registry agrees with the model" (rules: Rules, steps: List<Step>) {
  compare(rules, steps)
}

test "the registry agrees with the model when wrong dates add up to centuries of holding" {
  rules = Rules {
    tick: :season,
    to_shortest: 0,
    to_longest_earned: 0,
    to_longest: 0,
    quiet_ticks: 0,
    percent: 297,
    cap: 1,
  }

  (take_fir, release_fir) = (Step.take_name(:ann, :fir), Step.release(:ann, :fir))
  (early, late) = (Step.misdate_next(:far_early), Step.misdate_next(:far_late))
  compare(rules, [
    early,
    take_fir,
    release_fir,
    early,
    take_fir,
    late,
    release_fir,
    take_fir,
    release_fir,
  ])
}

// Generated lists are mostly too short to reach the cap or a chain of renames.
fn long_history(edit rng: random.Rng) -> List<Step> {
  var steps = List<Step>()
  for _ in 0..300 {
    who = Who.all[rng.below(2)]
    word = Word.all[rng.below(5)]
    steps.push(match rng.below(17) {
      0 => :take_name(who, word)
      1..=2 => :release(who, word)
      3..=9 => :rename(who, word, Word.all[rng.below(5)])
      10..=12 => :look_up(word)
      13 => :sweep
      14 => :restart
      else => :wait(rng.below(5))
    })
  }

  steps
}

test "the registry agrees with the model over long histories" {
  var rng = random.new(each(0..60))
  rules = Rules {
    tick: :hour,
    to_shortest: 3,
    to_longest_earned: 8,
    to_longest: 6,
    quiet_ticks: 6,
    percent: 100,
    cap: each(1, 2, 3),
  }

  compare(rules, long_history(edit rng))
}

test "the registry agrees with the model under any policy" (rules: Rules, seed: u32) {
  var rng = random.new(seed)
  compare(rules, long_history(edit rng))
}

fn with_wrong_dates(history: [Step], edit rng: random.Rng) -> List<Step> {
  var steps = List<Step>()
  for step in history {
    match rng.below(16) {
      0 => steps.push(:go_back(rng.below(7)))
      1..=2 => steps.push(:misdate_next(Slip.all[rng.below(4)]))
      else => {}
    }

    steps.push(step)
  }

  steps
}

test "the registry agrees with the model when times go back, and some dates are wrong" (
  rules: Rules,
  seed: u32,
) {
  var rng = random.new(seed)
  history = long_history(edit rng)
  compare(rules, with_wrong_dates(history, edit rng))
}

// A closing leaves its owner with nothing, so these histories have more claims too.
fn with_closings(history: [Step], edit rng: random.Rng) -> List<Step> {
  var steps = List<Step>()
  for step in history {
    who = Who.all[rng.below(2)]
    match rng.below(16) {
      0 => steps.push(:close(who))
      1..=3 => steps.push(:take_name(who, Word.all[rng.below(5)]))
      else => {}
    }

    steps.push(step)
  }

  steps
}

test "the registry agrees with the model when accounts are closed" (
  rules: Rules,
  seed: u32,
  has_wrong_dates: Bool,
) {
  var rng = random.new(seed)
  history = with_closings(long_history(edit rng), edit rng)
  compare(rules, if has_wrong_dates { with_wrong_dates(history, edit rng) } else { history })
}

// Names are also claimed and released at once, so that two accounts' rests often exceed the cap.
fn with_merges(history: [Step], edit rng: random.Rng) -> List<Step> {
  var steps = List<Step>()
  for step in history {
    (who, word) = (Who.all[rng.below(3)], Word.all[rng.below(5)])
    match rng.below(16) {
      0..=2 => steps.push(:merge(who, Who.all[rng.below(3)]))
      3..=4 => steps.extend([:take_name(who, word), :release(who, word)])
      else => {}
    }

    steps.push(step)
  }

  steps
}

test "the registry agrees with the model when accounts are merged" (
  rules: Rules,
  seed: u32,
  has_closings: Bool,
  has_wrong_dates: Bool,
) {
  var rng = random.new(seed)
  var history = with_merges(long_history(edit rng), edit rng)
  if has_closings { history = with_closings(history, edit rng) }
  compare(rules, if has_wrong_dates { with_wrong_dates(history, edit rng) } else { history })
}
