// A chat service's usernames, over five months.
import cooling { Name, Policy, Registry }

// Day 0 is 2027-01-01.
fn on(day: Int) -> Moment { Moment.from_seconds(1_798_761_600) + 24h * day }

fn say(now: Moment, text: Str) { Console.print("{date(now)}  {text}") }

fn date(moment: Moment) -> Text { "{moment}".first_bytes(10) }

fn sign_up(edit usernames: Registry, account: Str, username: Str, now: Moment) {
  usernames.claim(account, Name.typed(username), now) catch refusal {
    say(now, "{account} can't have @{username}: {refusal}")
    return
  }

  say(now, "{account} is @{username}")
}

fn rename(edit usernames: Registry, account: Str, from: Str, to: Str, now: Moment) {
  until = usernames.rename(account, Name.typed(from), Name.typed(to), now) catch refusal {
    say(now, "{account} can't become @{to}: {refusal}")
    return
  }

  say(now, "{account} is now @{to}, and @{from} rests until {date(until)}")
}

fn deliver(edit usernames: Registry, username: Str, now: Moment) {
  outcome = match usernames.look_up(Name.typed(username), now) {
    :held(holding) => "goes to {holding.owner}"
    :resting(resting) if resting.forwards_to is some(target) => {
      "is forwarded to @{target}, and the name rests until {date(resting.until)}"
    }
    :resting(_) | :retired(_) | :free => "bounces"
  }

  say(now, "a message for @{username} {outcome}")
}

fn main() {
  var usernames = Registry.new(Policy { max_resting: 2 })
  sign_up(edit usernames, "user-1", "ann", on(0))
  rename(edit usernames, "user-1", "ann", "annie", on(100))
  rename(edit usernames, "user-1", "annie", "dr_ann", on(101))
  rename(edit usernames, "user-1", "dr_ann", "prof_ann", on(102))
  sign_up(edit usernames, "user-2", "Ann", on(105))
  deliver(edit usernames, "ann", on(115))
  deliver(edit usernames, "annie", on(115))
  sign_up(edit usernames, "user-2", "Ann", on(129))
  deliver(edit usernames, "ann", on(130))
}
