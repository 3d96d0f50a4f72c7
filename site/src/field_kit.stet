// What a phone remembers so that it can log with no signal. A sign-out erases it.
import calls { CallError }
import json { Json }
import storage
import tab
import ../../src/field { Kit }

pub data Fetched { kit: Kit, at: Moment }

pub Fetched is Json

live slot = storage.slot<Fetched?>("field kit", none, shows_notice: false)
pub live fetched = @slot.value

// The page sends no form while a live query lacks its result. So the screens for the field, and
// their layouts, have one only while this is true, and pass its failure to `note_failure`.
pub var has_signal = false

pub fn note_failure(error: CallError) {
  @has_signal = false
  if error.kind is :forbidden { @slot.set(none) }  // They're no longer a ranger.
}

fn remember(kit: Kit) {
  @has_signal = true
  @slot.set(Fetched { kit, at: Clock.now() })
}

fn fetch() {
  remember(await Server.field.kit()) catch error { note_failure(error) }
}

// Draws nothing. While it's there, the phone's copy follows the server's.
pub view KeepKit() {
  // The next network that it finds may lead nowhere.
  task lose_the_signal {
    run while not tab.online

    @has_signal = false
  }

  task look_for_a_signal {
    run while tab.online and not Server.session_ended

    loop {
      await until not @has_signal
      await fetch()
      await sleep(5s)
    }
  }

  // A kit that hasn't changed isn't sent again, and would seem to be older than it is.
  task keep_its_time_true {
    run while @has_signal and tab.visible

    while @has_signal {
      await sleep(5m)
      await fetch()
    }
  }

  if @has_signal { <FollowKit/> }
}

view FollowKit() {
  live latest = Server.field.kit()

  task follow {
    restart on @latest, @latest.failure

    if @latest.failure is some(error) {
      note_failure(error)
    } else if @latest is some(kit) {
      remember(kit)
    }
  }
}
