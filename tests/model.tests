// Compares the registry with a slow model, which keeps a log of all that has happened and works out
// each answer from that. The model counts whole hours, and calls none of the package's code.
import cooling { Holding, Name, Policy, Refusal, Registry, Resting, Status }
import random

// With so few of each, steps often collide.
type Who = ann | bob
type Word = oak | elm | ash | fir | yew

type Step =
  | take_name(Who, Word)
  | release(Who, Word)
  | rename(Who, Word, Word)
  | look_up(Word)
  | sweep
  | wait(Hours)

type Hours = Int where 0 <= it <= 6
type Cap = Int where 1 <= it <= 3

const shortest = 4
const longest_earned = 12
const quiet = 6
const longest = 18

type Action = took(Who) | gave_up(Word?) | looked_up
data Event { hour: Int, word: Word, action: Action }
data Model { cap: Cap, hour: Int = 0, log: List<Event> = [] }

// What the log says of one name. `left_at` is where in the log its owner last gave it up.
data Story {
  owner: Who? = none,
  is_held: Bool = false,
  since: Int = 0,
  until: Int = 0,
  left_at: Int = 0,
}

fn Model.story(self, word: Word) -> Story {
  var story = Story {}, hours_held = 0
  for at, event in @log {
    if event.word != word { continue }
    match event.action {
      :took(who) => {
        if event.hour >= story.until { hours_held = 0 }
        story = Story { ..story, owner: who, is_held: true, since: event.hour }
      }
      :gave_up(_) => {
        hours_held += event.hour - story.since
        until = max(story.until, event.hour + min(shortest + hours_held, longest_earned))
        story = Story { ..story, is_held: false, since: event.hour, until, left_at: at }
      }
      :looked_up => if not story.is_held and event.hour < story.until {
        story.until = min(max(story.until, event.hour + quiet), story.since + longest)
      }
    }
  }

  story
}

fn Model.holds(self, who: Who, word: Word) -> Bool {
  story = @story(word)
  story.is_held and story.owner == who
}

fn Model.resting(self, who: Who) -> List<Word> {
  Word.all.filter(word => {
    story = @story(word)
    not story.is_held and story.owner == who and @hour < story.until
  })
}

// Follows an owner from the time that they left a name, through each of their later renames.
fn Model.follow(self, who: Who, left_at: Int) -> Word? {
  :gave_up(some(first)) = @log[left_at].action else return none
  var word = first
  for at in left_at + 1..@log.size - 1 {
    // A rename is logged as giving up one name and then taking the other.
    if @log[at].word == word
        and @log[at].action is :gave_up(some(next))
        and @log[at + 1].action == :took(who) {
      word = next
    }
  }

  if @holds(who, word) { word } else { none }
}

fn Model.status(self, word: Word) -> Status {
  story = @story(word)
  who = story.owner else return :free
  if story.is_held {
    return :held(Holding { owner: who.name, since: moment(story.since) })
  }

  if @hour >= story.until { return :free }

  forwards_to = @follow(who, story.left_at).map(name_of)
  :resting(Resting { last_owner: who.name, until: moment(story.until), forwards_to })
}

fn Model.take_name(edit self, who: Who, word: Word) fails Refusal {
  story = @story(word)
  if @holds(who, word) { fail :already_yours }
  if story.is_held { fail :taken }
  if @hour < story.until and story.owner != who { fail :resting_until(moment(story.until)) }
  @log.push(Event { hour: @hour, word, action: :took(who) })
}

// Tries the change on a copy, and keeps it if that leaves the owner within the cap.
fn Model.give_up(edit self, who: Who, word: Word, successor: Word?) fails Refusal {
  if not @holds(who, word) { fail :not_yours }
  if successor == word { fail :already_yours }

  var after = copy self
  after.log.push(Event { hour: @hour, word, action: :gave_up(successor) })
  if successor is some(next) { after.take_name(who, next) }
  if after.resting(who).size > @cap {
    first_end = @resting(who).map(resting => @story(resting).until).min() else panic("the cap is 0")
    fail :no_room_until(moment(first_end))
  }

  self = after
}

fn Model.apply(edit self, step: Step) fails Refusal {
  match step {
    :take_name(who, word) => @take_name(who, word)
    :release(who, word) => @give_up(who, word, none)
    :rename(who, from, to) => @give_up(who, from, to)
    :look_up(word) => @log.push(Event { hour: @hour, word, action: :looked_up })
    :sweep => {}
    :wait(hours) => @hour += hours
  }
}

fn moment(hour: Int) -> Moment { Moment.epoch() + 1h * hour }
fn name_of(word: Word) -> Name { Name.exact(word.name) }

fn registry_with(cap: Cap) -> Registry {
  Registry.new(Policy {
    shortest_rest: 1h * shortest,
    earned_percent: 100,
    longest_earned_rest: 1h * longest_earned,
    quiet_period: 1h * quiet,
    longest_rest: 1h * longest,
    max_resting: cap,
  })
}

fn apply(edit registry: Registry, step: Step, now: Moment) fails Refusal {
  match step {
    :take_name(who, word) => registry.claim(who.name, name_of(word), now)
    :release(who, word) => _ = registry.release(who.name, name_of(word), now)
    :rename(who, from, to) => _ = registry.rename(who.name, name_of(from), name_of(to), now)
    :look_up(word) => _ = registry.look_up(name_of(word), now)
    :sweep => _ = registry.sweep(now)
    :wait(_) => {}
  }
}

fn refusal_of(change: fn() fails Refusal) -> Refusal? {
  change() catch refusal { return refusal }
  none
}

fn compare(cap: Cap, steps: [Step]) {
  var registry = registry_with(cap), model = Model { cap }
  for step in steps {
    expected = refusal_of(() => model.apply(step))
    now = moment(model.hour)
    expect refusal_of(() => apply(edit registry, step, now)) == expected

    for word in Word.all {
      expect registry.status(name_of(word), now) == model.status(word)
    }

    for who in Who.all {
      expect Set.of(registry.resting_names(who.name, now))
        == Set.of(model.resting(who).map(name_of))
    }
  }
}

test "the registry agrees with the model" (cap: Cap, steps: List<Step>) { compare(cap, steps) }

// Generated lists are mostly too short to reach the cap or a chain of renames.
test "it agrees over long histories too" {
  var rng = random.new(each(0..60))
  var steps = List<Step>()
  for _ in 0..300 {
    who = Who.all[rng.below(2)]
    word = Word.all[rng.below(5)]
    steps.push(match rng.below(16) {
      0 => :take_name(who, word)
      1..=2 => :release(who, word)
      3..=9 => :rename(who, word, Word.all[rng.below(5)])
      10..=12 => :look_up(word)
      13 => :sweep
      else => :wait(rng.below(5))
    })
  }

  compare(each(1, 2, 3), steps)
}
