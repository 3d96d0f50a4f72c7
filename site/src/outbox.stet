// Keeps a ranger's sightings on their phone, and sends them.
//
// The area `:unsent` is each account's own, and outlasts a crash and the end of a session. Each
// sighting has a key to itself there, so that two tabs can't save over each other's. Both may send
// it, since the server accepts it only once.
import calls
import json
import storage
import tab
import uuid { Uuid }
import ../../src/account
import ../../src/deliveries
import ./unsent { Typed, Unsent, is_refusal }

const prefix = "sighting/"

// In the order that they were logged.
pub var all = read_all()
live due = @all.filter(it => it.refusal is none)
live _other_tabs = storage.watch(prefix, on.outside_change: @all = read_all())

fn read_all() -> List<Unsent> {
  names = Storage.keys(:unsent).filter(name => name.starts_with(prefix))
  names.filter_map(name => read(name)).sorted_by(it => it.number)
}

fn read(name: Str) -> Unsent? { json.try_decode<Unsent>(try Storage.get(:unsent, name)) }
fn stored(key: Uuid) -> Unsent? { read("{prefix}{key}") }

fn store(item: Unsent) -> Bool {
  Storage.set(:unsent, "{prefix}{item.key}", json.encode(item))
}

fn erase(key: Uuid) {
  _ = Storage.set(:unsent, "{prefix}{key}", none)
  @all.retain(it => it.key != key)
}

pub fn add(typed: Typed) {
  @all = read_all()  // A tab that was frozen may not have heard of another's.
  item = Unsent { key: uuid.v4(Random.bytes(16)), number: (@all.last()?.number else 0) + 1, typed }
  if not store(item) {
    fail calls.invalid(
      "This sighting wasn't kept, since the phone's storage is full or turned off."
    )
  }

  @all.push(item)
}

// Draws nothing. While it's there, sightings go by themselves.
pub view KeepSending() {
  task send {
    run while tab.online and not Server.session_ended

    loop {
      await until not @due.is_empty()
      await send_each(copy @due) catch _ { await sleep(10s) }
    }
  }
}

pub fn send_now() {
  await send_each(copy @all) catch error {
    if error.kind is not (:unreachable | :uncertain) { fail error }
    fail calls.unreachable("The server can't be reached. They'll go when there's a signal.")
  }
}

// Stops at the first that gets no answer, so that none overtakes it.
fn send_each(take items: List<Unsent>) {
  // A phone often thinks it's online when it isn't. Unlike a save, a query that's lost holds up
  // nothing, and leaves no doubt about what arrived.
  _ = await Server.account.me()
  for item in items { await send(item.key) }
}

fn send(key: Uuid) {
  item = stored(key) else return @all.retain(it => it.key != key)  // Another tab has sent it.
  _ = await calls.with_timeout(
    30s,
    () => await Server.deliveries.deliver(key, 0, item.typed.entry),
  ) catch error {
    if not is_refusal(error) { fail error }
    return note_refusal(item, error.message)
  }

  erase(key)
}

fn note_refusal(sent: Unsent, reason: Text) {
  if stored(sent.key) != sent { return }

  // If there's no room for the reason, it's still shown, and the next page tries again.
  refused = Unsent { ..sent, refusal: reason }
  _ = store(refused)
  for edit item in @all {
    if item.key == sent.key { item = copy refused }
  }
}
