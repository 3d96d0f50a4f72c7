// What a phone remembers so that it can log with no signal. A sign-out erases it.
import json { Json }
import storage
import tab
import ../../src/field { Kit }

pub data Fetched { kit: Kit, at: Moment }

pub Fetched is Json

live slot = storage.slot<Fetched?>("field kit", none, shows_notice: false)
pub live fetched = @slot.value

fn remember(kit: Kit) { @slot.set(Fetched { kit, at: Clock.now() }) }
pub fn forget() { @slot.set(none) }

// Draws nothing. While it's there, the phone's copy follows the server's.
pub view KeepKit() {
  live latest = Server.field.kit()

  task follow_changes {
    restart on @latest

    if @latest is some(kit) { remember(kit) }
  }

  // A kit that hasn't changed isn't sent again, and would seem to be older than it is.
  task keep_its_time_true {
    run while tab.online and tab.visible

    loop {
      remember(await Server.field.kit()) catch _ {}  // It's then as old as it says.
      await sleep(5m)
    }
  }
}
