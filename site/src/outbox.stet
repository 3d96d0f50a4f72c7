// Keeps a ranger's sightings on their phone, and sends them.
//
// The area `:unsent` is each account's own, and outlasts a crash and the end of a session. Each
// sighting has a key to itself there, so that two tabs can't save over each other's. Both may send
// it, since the server accepts it only once.
import calls
import json
import storage
import tab
import uuid { Uuid }
import widgets/dialog
import ../../src/deliveries
import ../../src/records { Receipt }
import ../../src/sightings { Entry }
import ./unsent { Item, Typed, Unsent, refusal_in }

const prefix = "sighting/"

// In the order that they were logged.
pub var all = read_all()
pub live unsent_count = @all.count(it => it.stage is :unsent(_))
live due = @all.filter(it => it.is_due())
live _other_tabs = storage.watch(prefix, on.outside_change: @all = read_all())

fn read_all() -> List<Item> {
  names = Storage.keys(:unsent).filter(name => name.starts_with(prefix))
  names.filter_map(name => read(name)).sorted_by(it => it.number)
}

fn read(name: Str) -> Item? { json.try_decode<Item>(try Storage.get(:unsent, name)) }

// A change starts from this, since a tab that was frozen may not have heard of another's.
pub fn stored(key: Uuid) -> Item? { read("{prefix}{key}") }

fn store(item: Item) -> Bool {
  Storage.set(:unsent, "{prefix}{item.key}", json.encode(item))
}

fn show(item: Item) {
  match @all.find_where(it => it.key == item.key) {
    some(at) => @all[at] = item
    none => @all.push(item)
  }
}

pub fn erase(key: Uuid) {
  _ = Storage.set(:unsent, "{prefix}{key}", none)
  @all.retain(it => it.key != key)
}

// For what a ranger has done, which is either stored or refused.
fn keep(item: Item, what: Str) {
  if not store(item) {
    fail calls.invalid("This {what} wasn't kept, since the phone's storage is full or turned off.")
  }

  show(item)
}

// For what the server has said. If there's no room to store it, the next page asks again.
fn note(item: Item) {
  _ = store(item)
  show(item)
}

pub fn add(typed: Typed) {
  @all = read_all()
  number = (@all.last()?.number else 0) + 1
  keep(
    Item { key: uuid.v4(Random.bytes(16)), number, stage: :unsent(Unsent { typed }) },
    "sighting",
  )
}

// `shown` is what the ranger's form began from.
pub fn correct(shown: Item, typed: Typed) {
  sighting = stored(shown.key)?.unsent() else fail calls.invalid(
    "This change wasn't made, since the sighting has now been sent or discarded. Look for it in the log."
  )

  if sighting.revision != shown.unsent()?.revision {
    fail calls.invalid("This change wasn't made, since another tab has corrected the sighting.")
  }

  keep(Item { ..shown, stage: :unsent(sighting.corrected(typed)) }, "change")
}

// Its details go at once. Its key stays, to ask the server whether it had arrived.
pub fn discard(shown: Item) {
  keep(Item { ..shown, stage: :discarded }, "change") catch _ {
    erase(shown.key)
    fail calls.invalid(
      "It's gone from the phone. But if it had already arrived, it's still in the log."
    )
  }
}

// Whether they may sign out. If so, their unsent sightings have been erased.
pub fn agrees_to_sign_out() -> Bool {
  loop {
    @all = read_all()
    at_stake = @all.filter(it => it.stage is :unsent(_))
    if at_stake.is_empty() { return true }

    is_agreed = await dialog.confirm(
      "Sign out, and lose {at_stake.size.with_noun("unsent sighting", "unsent sightings")}?",
      detail: "Signing out erases what hasn't been sent from this phone. Anything that has already arrived stays in the log.",
      accept: "Erase and sign out",
      is_destructive: true,
    )
    if not is_agreed { return false }

    // If another tab has logged more meanwhile, they're asked about those too.
    for item in at_stake { erase(item.key) }
  }
}

// Draws nothing. While it's there, sightings go by themselves.
pub view KeepSending() {
  task send {
    run while tab.online and not Server.session_ended

    loop {
      await until not @due.is_empty()
      await send_each(copy @due) catch _ { await sleep(10s) }
    }
  }
}

pub fn send_now() {
  await send_each(copy @all) catch error {
    if error.kind is not :unreachable { fail error }
    fail calls.unreachable("The server can't be reached. They'll go when there's a signal.")
  }
}

// The mutations of src/deliveries.stet, as plain requests. If they were called through `Server`,
// Stet would say that one that got no answer wasn't saved, though it's still here to send again.
port Deliveries at "/_calls/deliveries" {
  deliver(
    header idempotency_key: Str,
    ranger_id: Str,
    key: Uuid,
    revision: Int,
    entry: Entry,
  ) within 30s -> Receipt at "POST /deliver"

  discard(header idempotency_key: Str, ranger_id: Str, key: Uuid) within 30s -> Receipt
    at "POST /discard"
}

// Stops at the first that gets no answer, so that none overtakes it.
fn send_each(take items: List<Item>) {
  claim never uses Server.mutations

  // Unlike a plain request, a query notices if the session has ended or is now someone else's.
  ranger_id = await Server.deliveries.whose_phone()
  for item in items { await send(ranger_id, item.key) }
}

fn send(ranger_id: Str, key: Uuid) {
  sent = stored(key) else return @all.retain(it => it.key != key)  // Another tab has sent it.
  if sent.stage is :too_late(_, _) { return show(sent) }

  receipt = await ask_for_receipt(ranger_id, sent) catch error {
    (some(sighting), some(refusal)) =
      (sent.unsent(), refusal_in(error)) else fail calls.refusal(:unreachable)
    if stored(key) == sent {
      note(Item { ..sent, stage: :unsent(Unsent { ..sighting, refusal }) })
    }

    return
  }

  // The ranger may have changed it while it was on its way.
  match stored(key)?.stage.after(receipt) {
    some(stage) => note(Item { ..sent, stage })
    none => erase(key)
  }

  Server.refresh()
}

fn ask_for_receipt(ranger_id: Str, item: Item) -> Receipt {
  attempt = "{uuid.v4(Random.bytes(16))}"  // Each try is judged afresh, unless there's a receipt.
  sighting = item.unsent() else return await Deliveries.discard(attempt, ranger_id, item.key)
  await Deliveries.deliver(attempt, ranger_id, item.key, sighting.revision, sighting.typed.entry)
}
