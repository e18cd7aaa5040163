// Rules about several calls, each stated as a harm that never happens. Users can't import this.
import ./cooling { Name, Policy, Refusal, Registry, is_untouched }
import ./time_limits { start_of_time }

// ---- Any call, by anyone ----

pub type Action =
  | take_name(Name)
  | release(Name)
  | rename(Name, Name)
  | close_account
  | merge_into(Text)
  | look_up(Name)
  | sweep

pub data Call { caller: Text, action: Action, now: Moment }

fn Call.takes(self, name: Name) -> Bool {
  @action is :take_name(wanted) | :rename(_, wanted) and wanted == name
}

fn Call.gives_up(self, name: Name) -> Bool {
  @action is :release(given) | :rename(given, _) and given == name
}

fn Call.merges_into(self, owner: Str) -> Bool { @action is :merge_into(into) and into == owner }

// One person owns both accounts in a merge, so it's the act of either.
fn Call.is_by(self, owner: Str) -> Bool { @caller == owner or @merges_into(owner) }

// A call could end a name's rest for good, though that rest is still running at `later`.
fn Call.could_end_rest(self, name: Name, later: Moment) -> Bool {
  @now > later and (@takes(name) or @action is :sweep)
}

// A call takes or gives up a name with a date after `time`.
fn Call.moves_after(self, name: Name, time: Moment) -> Bool {
  @now > time and (@takes(name) or @gives_up(name))
}

// Makes the real call that a Call describes, and returns false if it was refused.
inline fn make_call(edit registry: Registry, call: Call) -> Bool {
  Call { caller, action, now } = call
  match action {
    :take_name(wanted) => registry.claim(caller, wanted, now) catch _ { return false }
    :release(unwanted) => _ = registry.release(caller, unwanted, now) catch _ { return false }
    :rename(from, to) => _ = registry.rename(caller, from, to, now) catch _ { return false }
    :close_account => _ = registry.close_account(caller, now) catch _ { return false }
    :merge_into(into) => registry.merge_account(caller, into, now) catch _ { return false }
    :look_up(sought) => _ = registry.look_up(sought, now)
    :sweep => _ = registry.sweep(now)
  }

  true
}

// Releases a name, or renames it to `successor`.
fn give_up(
  edit registry: Registry,
  owner: Str,
  name: Name,
  successor: Name?,
  now: Moment,
) -> Moment {
  claim if succeeds {
    result == (old registry).due_end(name, now)
      and every time: Moment { time >= result or registry.is_resting_for(owner, name, time) }
  }

  claim if fails :too_early_until(_) { (old registry).is_too_early(name, now) }
  claim registry.policy == (old registry).policy

  if successor is some(to) {
    registry.rename(owner, name, to, now)
  } else {
    registry.release(owner, name, now)
  }
}

// ---- Other people ----

// Whatever other people do, in any order, an owner's name is as safe at `later` as it would have
// been without them. Their dates can be wrong too, with one exception unless the owner holds the
// name: a sweep, or a call that takes the name, mustn't be dated after `later`. By such a date the
// rest may be over, and that call would end it.
pub fn others_act(edit registry: Registry, owner: Str, name: Name, later: Moment, calls: [Call]) {
  claim is_no_worse(old registry, registry, owner, name, later)

  for call in calls { another_acts(edit registry, owner, name, later, call) }
}

// Makes a call, unless it's the owner's own or falls under that exception.
fn another_acts(edit registry: Registry, owner: Str, name: Name, later: Moment, call: Call) {
  claim is_no_worse(old registry, registry, owner, name, later)

  is_excepted = call.could_end_rest(name, later) and registry.holder(name) != owner
  if not call.is_by(owner) and not is_excepted { _ = make_call(edit registry, call) }
}

// A name that was the owner's still is. One that was resting for them still is, for no less time,
// and it forwards to the same place.
spec fn is_no_worse(
  before: Registry,
  after: Registry,
  owner: Str,
  name: Name,
  time: Moment,
) -> Bool {
  match before.status(name, time) {
    :held(holding) if holding.owner == owner => after.holder(name) == owner
    :resting(was) if was.last_owner == owner => {
      after.status(name, time) is :resting(resting)
        and resting.last_owner == owner
        and resting.until >= was.until
        and resting.forwards_to == was.forwards_to
    }
    else => true
  }
}

// An owner who releases a name by mistake can have it back at any time in the shortest rest.
pub fn release_then_reclaim(
  edit registry: Registry,
  owner: Str,
  name: Name,
  now: Moment,
  later: Moment,
  calls: [Call],
) -> Bool {
  require now <= later < now + registry.policy.shortest_rest

  claim if succeeds { result and registry.holder(name) == owner }

  _ = registry.release(owner, name, now)
  others_act(edit registry, owner, name, later, calls)
  registry.claim(owner, name, later) catch _ { return false }
  true
}

// ---- How long a rest is ----

// A name that was free rests for just what its owner's hold earned, so nobody is kept waiting for
// longer. That's so whoever had it before, and whatever anyone does while it's held.
pub fn hold_then_release(
  edit registry: Registry,
  owner: Str,
  name: Name,
  claimed_at: Moment,
  released_at: Moment,
  calls: [Call],
) -> Moment {
  require registry.status(name, claimed_at) is :free and claimed_at <= released_at

  claim if succeeds {
    result == released_at + registry.policy.earned_rest(released_at - claimed_at)
      and registry.status(name, result) is :free
  }

  registry.claim(owner, name, claimed_at)
  for call in calls { act_while_held(edit registry, owner, name, call) }
  registry.release(owner, name, released_at)
}

// Makes a call, unless it's one by which the owner would stop holding the name.
fn act_while_held(edit registry: Registry, owner: Str, name: Name, call: Call) {
  proved require registry.holder(name) == owner

  claim is_untouched(old registry, registry, name) and registry.policy == (old registry).policy

  ends_hold = call.gives_up(name) or call.action is :close_account | :merge_into(_)
  if call.caller == owner and ends_hold { return }

  _ = make_call(edit registry, call)
}

pub data Stay { from: Moment, to: Moment } where from <= to

// An owner who takes a name back loses neither the time that they'd held it nor what lookups added,
// and gains nothing for the time that it rested. Returns when its second rest ends, and when the
// first would have.
pub fn hold_twice(
  edit registry: Registry,
  owner: Str,
  name: Name,
  first: Stay,
  looked_up_at: Moment,
  second: Stay,
) -> (Moment, Moment?) {
  require registry.status(name, first.from) is :free and first.to <= second.from

  claim if succeeds and result is (second_end, some(first_end)) and second.from < first_end {
    time_held = (first.to - first.from) + (second.to - second.from)
    second_end == max(first_end, second.to + registry.policy.earned_rest(time_held))
  }

  registry.claim(owner, name, first.from)
  _ = registry.release(owner, name, first.to)
  _ = registry.look_up(name, looked_up_at)
  first_end = registry.free_at(name, second.from)
  registry.claim(owner, name, second.from)
  (registry.release(owner, name, second.to), first_end)
}

// ---- Changing hands ----

// Whichever order an owner's dates are in, nobody else gets their name until the shortest rest has
// passed since they took it, and since they left it by a release or a rename to `successor`. If
// they took it back while it rested, nobody gets it before that rest would have ended.
pub fn hold_then_change_hands(
  edit registry: Registry,
  owner: Str,
  name: Name,
  claimed_at: Moment,
  calls: [Call],
  left_at: Moment,
  successor: Name?,
  stranger: Str,
  taken_at: Moment,
) {
  require stranger != owner

  claim if succeeds {
    taken_at >= max(claimed_at, left_at) + registry.policy.shortest_rest
  }

  claim if succeeds and (old registry).status(name, claimed_at) is :resting(interrupted) {
    taken_at >= interrupted.until
  }

  registry.claim(owner, name, claimed_at)
  for call in calls { act_while_held(edit registry, owner, name, call) }
  _ = give_up(edit registry, owner, name, successor, left_at)
  registry.claim(stranger, name, taken_at)
}

// Whatever its date, and whether or not it's refused, giving up one name changes no answer to a
// stranger's claim of another, at any time. The one exception is the new name in a rename, which
// the owner then holds.
pub fn give_up_then_stranger_asks(
  edit registry: Registry,
  owner: Str,
  name: Name,
  successor: Name?,
  now: Moment,
  stranger: Str,
  other: Name,
  time: Moment,
) -> Refusal? {
  require stranger != owner and other != name

  claim result == (old registry).claim_refusal(stranger, other, time)
    or (other == successor and registry.holder(other) == owner)

  if successor is some(to) {
    _ = registry.rename(owner, name, to, now) catch _ {}
  } else {
    _ = registry.release(owner, name, now) catch _ {}
  }

  registry.claim_refusal(stranger, other, time)
}

// ---- Dates that are too early ----

// No call that's dated before an owner took a name makes them lose it, whoever makes it. Returns
// their id, which only changes if they merge their account into another.
pub fn claim_then_stale_calls(
  edit registry: Registry,
  owner: Str,
  name: Name,
  claimed_at: Moment,
  calls: [Call],
) -> Text {
  require calls.all(call => call.now < claimed_at)

  claim if succeeds { registry.is_held_since(result, name, claimed_at) }

  registry.claim(owner, name, claimed_at)
  var account: Text = owner
  for call in calls {
    account = act_before_hold(edit registry, account, name, claimed_at, call)
  }

  account
}

// Makes a call, and returns the id that the owner has after it.
fn act_before_hold(
  edit registry: Registry,
  owner: Str,
  name: Name,
  since: Moment,
  call: Call,
) -> Text {
  proved require registry.is_held_since(owner, name, since) and call.now < since

  claim registry.is_held_since(result, name, since)

  was_made = make_call(edit registry, call)
  if was_made and call.caller == owner and call.action is :merge_into(into) { into } else { owner }
}

// A release or a rename is never too early if no call that took or gave up the name had a later
// date. So it isn't when dates are in order, and no lookup, sweep or call about another name can
// make it so, whatever its date.
pub fn anyone_acts_then_give_up(
  policy: Policy,
  calls: [Call],
  owner: Str,
  name: Name,
  successor: Name?,
  now: Moment,
) -> Moment {
  require calls.all(call => not call.moves_after(name, now))

  claim never (fails :too_early_until(_))

  var registry = Registry.new(policy)
  for call in calls {
    // Only a call that takes or gives up the name can move its dates.
    invariant is_dated_by(registry, name, now)

    act_in_order_for_name(edit registry, name, now, call)
  }

  give_up(edit registry, owner, name, successor, now)
}

// Makes a call that may have any date, unless it takes or gives up this name. Then it's dated by
// `now`.
fn act_in_order_for_name(edit registry: Registry, name: Name, now: Moment, call: Call) {
  proved require is_dated_by(registry, name, now) and not call.moves_after(name, now)

  claim is_dated_by(registry, name, now)

  _ = make_call(edit registry, call)
}

// An owner can always close their account if no call has had a later date, however many names they
// hold or have resting.
pub fn anyone_acts_then_close(policy: Policy, calls: [Call], owner: Str, now: Moment) {
  require calls.all(call => call.now <= now)

  claim succeeds

  var registry = Registry.new(policy)
  for call in calls { act_in_order(edit registry, now, call) }

  _ = registry.close_account(owner, now)
}

// Makes a call that's dated by `now`, whichever names it's about.
fn act_in_order(edit registry: Registry, now: Moment, call: Call) {
  proved require call.now <= now and every name: Name { is_dated_by(registry, name, now) }

  claim every name: Name { is_dated_by(registry, name, now) }

  _ = make_call(edit registry, call)
}

// A name's hold began by `now`, and no rest of its that could be reclaimed can run beyond the
// longest rest after that.
spec fn is_dated_by(registry: Registry, name: Name, now: Moment) -> Bool {
  limit = now + registry.policy.longest_rest
  if registry.status(name, now) is :held(holding) {
    holding.since <= now and (registry.interrupted_end(name) else limit) <= limit
  } else {
    registry.is_retired(name) or (registry.latest_end(name) else limit) <= limit
  }
}

// ---- Lookups ----

// Nobody can keep a name out of use by looking it up.
pub fn release_then_look_up(
  edit registry: Registry,
  owner: Str,
  name: Name,
  now: Moment,
  lookups: [Moment],
) {
  claim if succeeds {
    registry.status(name, now + (old registry).policy.longest_rest) is :free
  }

  _ = registry.release(owner, name, now)
  for time in lookups {
    invariant registry.latest_end(name) == now + (old registry).policy.longest_rest

    _ = registry.look_up(name, time)
  }
}

// Nobody can keep a retired name out of use by looking it up. The longest rest counts from the
// closing if the name was held, and a closing doesn't move that limit if it was resting.
pub fn close_then_look_up(
  edit registry: Registry,
  owner: Str,
  name: Name,
  now: Moment,
  lookups: [Moment],
) {
  spec limit = (old registry).latest_end(name) else (now + (old registry).policy.longest_rest)

  claim if succeeds and (old registry).belongs_to(owner, name) {
    registry.status(name, limit) is :free
  }

  _ = registry.close_account(owner, now)
  for time in lookups {
    invariant if (old registry).belongs_to(owner, name) { registry.latest_end(name) == limit }

    _ = registry.look_up(name, time)
  }
}

// ---- Forwarding ----

// While an old name rests, it forwards to whatever its owner has since renamed the new one to, if
// they still hold that, and never to another name. That's so whatever anyone does at whatever
// times, short of the owner taking the old name back, or merging in an account that has it. Returns
// the last name in that line of renames.
pub fn rename_then_anyone_acts(
  edit registry: Registry,
  owner: Str,
  from: Name,
  to: Name,
  now: Moment,
  calls: [Call],
) -> Name {
  claim every time: Moment {
    if succeeds and registry.is_resting_for(owner, from, time) {
      is_held = registry.holder(result) == owner
      registry.forwards_to(from, time) == if is_held { result } else { none }
    }
  }

  _ = registry.rename(owner, from, to, now)
  var latest = copy to
  for call in calls {
    invariant was_left_for(registry, owner, from, latest)

    latest = act_and_follow_renames(edit registry, owner, from, latest, call)
  }

  latest
}

// An old name of either account follows the merged account's renames, from the name that it led to,
// just as if that account had left it. Returns the last name in that line of renames.
pub fn merge_then_anyone_acts(
  edit registry: Registry,
  duplicate: Str,
  into: Str,
  old_name: Name,
  target: Name,
  now: Moment,
  calls: [Call],
) -> Name {
  spec led_there = (old registry).leads_to(duplicate, old_name, target, now)
    or (old registry).leads_to(into, old_name, target, now)

  claim every time: Moment {
    if succeeds and led_there and registry.is_resting_for(into, old_name, time) {
      is_held = registry.holder(result) == into
      registry.forwards_to(old_name, time) == if is_held { result } else { none }
    }
  }

  registry.merge_account(duplicate, into, now)
  var latest = copy target
  for call in calls {
    invariant if led_there { was_left_for(registry, into, old_name, latest) }

    latest = act_and_follow_renames(edit registry, into, old_name, latest, call)
  }

  latest
}

// Makes a call, and returns the name that the owner has in place of `latest` after it. It skips a
// call that would give them `old_name` again, since that name could then lead somewhere new.
fn act_and_follow_renames(
  edit registry: Registry,
  owner: Str,
  old_name: Name,
  latest: Name,
  call: Call,
) -> Name {
  claim if was_left_for(old registry, owner, old_name, latest) {
    was_left_for(registry, owner, old_name, result)
  }

  if call.caller == owner and call.takes(old_name) { return latest }
  brings_it_back = call.caller != owner and latest_owner(registry, old_name) == call.caller
  if call.merges_into(owner) and brings_it_back { return latest }

  was_made = make_call(edit registry, call)

  // All that a release can do to another name is to retire it.
  prove if call.action is :release(given) and given != old_name {
    is_untouched(old registry, registry, old_name) or registry.is_retired(old_name)
  }

  prove if call.action is :release(_) and was_left_for(old registry, owner, old_name, latest) {
    was_left_for(registry, owner, old_name, latest)
  }

  if was_made and call.caller == owner and call.action is :rename(from, to) and from == latest {
    to
  } else {
    latest
  }
}

// Returns who holds a name or has a rest of it, even one that has ended. No query shows such a rest
// at a date after its end, so this asks about the start of time, when every rest is still running.
fn latest_owner(registry: Registry, name: Name) -> Text? {
  match registry.status(name, start_of_time) {
    :held(holding) => holding.owner
    :resting(resting) => resting.last_owner
    :retired(_) | :free => none
  }
}

// An owner no longer holds `old_name`, and if it has a rest of theirs, that leads to `latest`.
spec fn was_left_for(registry: Registry, owner: Str, old_name: Name, latest: Name) -> Bool {
  registry.holder(old_name) != owner and every time: Moment {
    if registry.is_resting_for(owner, old_name, time) { registry.successor(old_name) == latest }
  }
}

pub proof fn forwarding_never_loops(registry: Registry, name: Name, now: Moment) {
  claim if registry.forwards_to(name, now) is some(target) {
    target != name and registry.forwards_to(target, now) is none
  }
}

pub proof fn a_retired_name_never_forwards(registry: Registry, name: Name, now: Moment) {
  claim if registry.is_retired(name) {
    registry.status(name, now) is :retired(_) | :free
      and registry.forwards_to(name, now) is none
      and registry.holder(name) is none
      and every owner: Text { not registry.resting_names(owner, now).has(name) }
  }
}

// ---- Closing ----

// Once an owner has closed their account, nobody gets a name of theirs before the end of the rest
// that it had, or that a release would have been due. That's so whatever anyone does, even with the
// closed id, short of a sweep or a call that takes the name with a date after `later`.
pub fn close_then_anyone_acts(
  edit registry: Registry,
  owner: Str,
  name: Name,
  now: Moment,
  later: Moment,
  calls: [Call],
) {
  claim if succeeds and is_owed_rest(old registry, owner, name, now, later) {
    registry.status(name, later) is :retired(_)
      and registry.holder(name) is none
      and registry.forwards_to(name, later) is none
  }

  _ = registry.close_account(owner, now)
  for call in calls {
    invariant if is_owed_rest(old registry, owner, name, now, later) {
      registry.status(name, later) is :retired(_)
    }

    act_while_retired(edit registry, name, later, call)
  }
}

// Makes a call, unless it could end the name's rest.
fn act_while_retired(edit registry: Registry, name: Name, later: Moment, call: Call) {
  claim if (old registry).status(name, later) is :retired(_) {
    registry.status(name, later) is :retired(_)
  }

  if not call.could_end_rest(name, later) { _ = make_call(edit registry, call) }
}

// A name is resting for an owner at `later`, or would be if they released it at `now`.
spec fn is_owed_rest(
  registry: Registry,
  owner: Str,
  name: Name,
  now: Moment,
  later: Moment,
) -> Bool {
  registry.is_resting_for(owner, name, later)
    or (registry.holder(name) == owner and later < registry.due_end(name, now))
}

// An id that has been closed holds nothing, has no rests at any time, and so has its whole cap.
pub fn close_then_list(edit registry: Registry, owner: Str, now: Moment, time: Moment) -> Bool {
  claim if succeeds { result }

  _ = registry.close_account(owner, now)
  registry.held_names(owner).is_empty() and registry.resting_names(owner, time).is_empty()
}

// ---- Merging ----

// Whatever a merge's date, and whether or not it's refused, no name comes free any sooner or later.
// So a stranger's claim of any name, at any time, gets the answer that it would have had.
pub fn merge_then_stranger_asks(
  edit registry: Registry,
  duplicate: Str,
  into: Str,
  now: Moment,
  stranger: Str,
  name: Name,
  time: Moment,
) -> Refusal? {
  require stranger != duplicate and stranger != into

  claim result == (old registry).claim_refusal(stranger, name, time)
  claim registry.free_at(name, time) == (old registry).free_at(name, time)
  claim registry.latest_end(name) == (old registry).latest_end(name)

  registry.merge_account(duplicate, into, now) catch _ {}
  registry.claim_refusal(stranger, name, time)
}

// After a merge, the owner holds each name that either account held, and can reclaim each that
// either could have. That's so whatever other people then do, even with the duplicate's id.
pub fn merge_then_others_act(
  edit registry: Registry,
  duplicate: Str,
  into: Str,
  name: Name,
  now: Moment,
  later: Moment,
  calls: [Call],
) {
  require now <= later

  claim if succeeds and (old registry).is_held_by_either(duplicate, into, name) {
    registry.holder(name) == into
  }

  claim if succeeds
      and (old registry).status(name, later) is :resting(was)
      and (was.last_owner == duplicate or was.last_owner == into) {
    registry.is_resting_for(into, name, later)
      and registry.is_resting_for(into, name, was.until - 1us)
  }

  registry.merge_account(duplicate, into, now)
  others_act(edit registry, into, name, later, calls)
}

// A name that's given up after a merge rests for just as long as it would have without one.
pub fn merge_then_give_up(
  edit registry: Registry,
  duplicate: Str,
  into: Str,
  merged_at: Moment,
  name: Name,
  successor: Name?,
  now: Moment,
) -> Moment {
  claim if succeeds { result == (old registry).due_end(name, now) }
  claim if fails :too_early_until(_) { (old registry).is_too_early(name, now) }

  registry.merge_account(duplicate, into, merged_at)
  give_up(edit registry, into, name, successor, now)
}

// ---- Settings ----

// Settings that make a valid policy are never refused.
pub fn check_settings_of(policy: Policy) -> Policy {
  claim succeeds and result == policy

  Policy.checked(
    shortest_rest: policy.shortest_rest,
    earned_percent: policy.earned_percent,
    longest_earned_rest: policy.longest_earned_rest,
    quiet_period: policy.quiet_period,
    longest_rest: policy.longest_rest,
    max_resting: policy.max_resting,
  )
}
