// Compares the registry with a slow model, which keeps a log of all that has happened and works out
// each answer from that. The model counts microseconds, and calls none of the package's code.
import bytes
import cooling { Holding, Name, Policy, Refusal, Registry, Resting, Status }
import random

// With so few of each, steps often collide.
type Who = ann | bob
type Word = oak | elm | ash | fir | yew

type Step =
  | take_name(Who, Word)
  | release(Who, Word)
  | rename(Who, Word, Word)
  | look_up(Word)
  | sweep
  | restart
  | wait(Ticks)

type Ticks = Int where 0 <= it <= 6
type Span = Int where 0 <= it <= 8
type Percent = Int where 0 <= it <= 300
type Cap = Int where 1 <= it <= 3

// The shortest tick shows how a share is rounded, and with the longest, names are held for years.
table Tick    | micros: Int {
  microsecond | 1
  hour        | 3_600_000_000
  season      | 90 * 24 * 3_600_000_000
}

// A policy, in ticks. Each of the three rests is given by how far it exceeds the one before, so
// that all of these are valid, and some have ties.
data Rules {
  tick: Tick,
  to_shortest: Span,
  to_longest_earned: Span,
  to_longest: Span,
  quiet_ticks: Span,
  percent: Percent,
  cap: Cap,
}

fn Rules.shortest(self) -> Int { (1 + @to_shortest) * @tick.micros }
fn Rules.longest_earned(self) -> Int { @shortest() + @to_longest_earned * @tick.micros }
fn Rules.longest(self) -> Int { @longest_earned() + @to_longest * @tick.micros }
fn Rules.quiet(self) -> Int { @quiet_ticks * @tick.micros }

type Action = took(Who) | gave_up(Word?) | looked_up
data Event { time: Int, word: Word, action: Action }
data Model { rules: Rules, now: Int = 0, log: List<Event> = [] }

// What the log says of one name. `left_at` is where in the log its owner last gave it up.
data Story {
  owner: Who? = none,
  is_held: Bool = false,
  since: Int = 0,
  until: Int = 0,
  left_at: Int = 0,
}

fn Model.story(self, word: Word) -> Story {
  var story = Story {}, time_held = 0
  for at, event in @log {
    if event.word != word { continue }
    match event.action {
      :took(who) => {
        if event.time >= story.until { time_held = 0 }
        story = Story { ..story, owner: who, is_held: true, since: event.time }
      }
      :gave_up(_) => {
        time_held += event.time - story.since
        earned = min(@rules.shortest() + time_held * @rules.percent / 100, @rules.longest_earned())
        until = max(story.until, event.time + earned)
        story = Story { ..story, is_held: false, since: event.time, until, left_at: at }
      }
      :looked_up => if not story.is_held and event.time < story.until {
        wanted = max(story.until, event.time + @rules.quiet())
        story.until = min(wanted, story.since + @rules.longest())
      }
    }
  }

  story
}

fn Model.holds(self, who: Who, word: Word) -> Bool {
  story = @story(word)
  story.is_held and story.owner == who
}

fn Model.resting(self, who: Who) -> List<Word> {
  Word.all.filter(word => {
    story = @story(word)
    not story.is_held and story.owner == who and @now < story.until
  })
}

// Follows an owner from the time that they left a name, through each of their later renames.
fn Model.follow(self, who: Who, left_at: Int) -> Word? {
  :gave_up(some(first)) = @log[left_at].action else return none
  var word = first
  for at in left_at + 1..@log.size - 1 {
    // A rename is logged as giving up one name and then taking the other.
    if @log[at].word == word
        and @log[at].action is :gave_up(some(next))
        and @log[at + 1].action == :took(who) {
      word = next
    }
  }

  if @holds(who, word) { word } else { none }
}

fn Model.status(self, word: Word) -> Status {
  story = @story(word)
  who = story.owner else return :free
  if story.is_held {
    return :held(Holding { owner: who.name, since: moment(story.since) })
  }

  if @now >= story.until { return :free }

  forwards_to = @follow(who, story.left_at).map(name_of)
  :resting(Resting { last_owner: who.name, until: moment(story.until), forwards_to })
}

fn Model.take_name(edit self, who: Who, word: Word) fails Refusal {
  story = @story(word)
  if @holds(who, word) { fail :already_yours }
  if story.is_held { fail :taken }
  if @now < story.until and story.owner != who { fail :resting_until(moment(story.until)) }
  @log.push(Event { time: @now, word, action: :took(who) })
}

// Tries the change on a copy, and keeps it if that leaves the owner within the cap.
fn Model.give_up(edit self, who: Who, word: Word, successor: Word?) fails Refusal {
  if not @holds(who, word) { fail :not_yours }
  if successor == word { fail :already_yours }

  var after = copy self
  after.log.push(Event { time: @now, word, action: :gave_up(successor) })
  if successor is some(next) { after.take_name(who, next) }
  if after.resting(who).size > @rules.cap {
    first_end = @resting(who).map(resting => @story(resting).until).min() else panic("the cap is 0")
    fail :no_room_until(moment(first_end))
  }

  self = after
}

fn Model.apply(edit self, step: Step) fails Refusal {
  match step {
    :take_name(who, word) => @take_name(who, word)
    :release(who, word) => @give_up(who, word, none)
    :rename(who, from, to) => @give_up(who, from, to)
    :look_up(word) => @log.push(Event { time: @now, word, action: :looked_up })
    :sweep | :restart => {}
    :wait(ticks) => @now += ticks * @rules.tick.micros
  }
}

fn moment(micros: Int) -> Moment { Moment.epoch() + 1us * micros }
fn name_of(word: Word) -> Name { Name.exact(word.name) }

fn registry_with(rules: Rules) -> Registry {
  Registry.new(Policy {
    shortest_rest: 1us * rules.shortest(),
    earned_percent: rules.percent,
    longest_earned_rest: 1us * rules.longest_earned(),
    quiet_period: 1us * rules.quiet(),
    longest_rest: 1us * rules.longest(),
    max_resting: rules.cap,
  })
}

fn apply(edit registry: Registry, step: Step, now: Moment) fails Refusal {
  match step {
    :take_name(who, word) => registry.claim(who.name, name_of(word), now)
    :release(who, word) => _ = registry.release(who.name, name_of(word), now)
    :rename(who, from, to) => _ = registry.rename(who.name, name_of(from), name_of(to), now)
    :look_up(word) => _ = registry.look_up(name_of(word), now)
    :sweep => _ = registry.sweep(now)
    :restart => {
      restored = bytes.try_decode<Registry>(bytes.encode(registry)) else panic("it reads back")
      expect restored == registry
      registry = restored
    }
    :wait(_) => {}
  }
}

fn refusal_of(change: fn() fails Refusal) -> Refusal? {
  change() catch refusal { return refusal }
  none
}

fn compare(rules: Rules, steps: [Step]) {
  var registry = registry_with(rules), model = Model { rules }
  for step in steps {
    expected = refusal_of(() => model.apply(step))
    now = moment(model.now)
    expect refusal_of(() => apply(edit registry, step, now)) == expected

    for word in Word.all {
      expect registry.status(name_of(word), now) == model.status(word)
    }

    for who in Who.all {
      expect Set.of(registry.resting_names(who.name, now))
        == Set.of(model.resting(who).map(name_of))
    }
  }
}

test "the registry agrees with the model" (rules: Rules, steps: List<Step>) {
  compare(rules, steps)
}

// Generated lists are mostly too short to reach the cap or a chain of renames.
fn long_history(edit rng: random.Rng) -> List<Step> {
  var steps = List<Step>()
  for _ in 0..300 {
    who = Who.all[rng.below(2)]
    word = Word.all[rng.below(5)]
    steps.push(match rng.below(17) {
      0 => :take_name(who, word)
      1..=2 => :release(who, word)
      3..=9 => :rename(who, word, Word.all[rng.below(5)])
      10..=12 => :look_up(word)
      13 => :sweep
      14 => :restart
      else => :wait(rng.below(5))
    })
  }

  steps
}

test "it agrees over long histories too" {
  var rng = random.new(each(0..60))
  rules = Rules {
    tick: :hour,
    to_shortest: 3,
    to_longest_earned: 8,
    to_longest: 6,
    quiet_ticks: 6,
    percent: 100,
    cap: each(1, 2, 3),
  }

  compare(rules, long_history(edit rng))
}

test "it agrees over long histories under any policy" (rules: Rules, seed: u32) {
  var rng = random.new(seed)
  compare(rules, long_history(edit rng))
}
