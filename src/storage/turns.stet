// Gives out a folder's lock in order of arrival. By itself, that lock serves its waiters in no
// order, and readers that keep overlapping would keep a writer out forever.
//
// The queue is an empty file, and a place in it is a lock on one byte's position, which is shared
// if it's a reader's. So waiting writes nothing, and a process that ends leaves nothing behind. The
// queue only decides the order. It's the folder's lock that keeps the store safe.
import io
import system { Disk }
import tasks

// Readers share the store, and a writer has it alone, from when it's opened until it's dropped.
pub type Access = reading | writing

const queue_name = "queue"

// Everyone enters here, behind all of the places. A newcomer stands just behind the last waiter, so
// the places creep up toward the door until the queue next empties. The door is far enough that
// they never reach it: 2^40 is over 30 years of 1,000 commands a second. It's no further because
// each bit costs a waiter one more try at a lock. All builds have to agree on the door.
const door_bit = 40
const door = 1 << door_bit

// The queue holds no data, so it needn't survive a crash.
pub fn make_queue(folder: io.Folder) { _ = folder.open_to_write(queue_name, durable: false) }

// Locks the folder once all who came earlier have had it, though readers don't wait for each other.
pub fn lock(folder: io.Folder, access: Access) -> io.Lock {
  _front = reach_front(folder, access) catch e {
    if e.reason is not :missing { warn(e) }
    none
  }

  folder.lock(shared: access is :reading)
}

// A command still works without the queue, as it has to on a disk that's full or read-only.
pub fn warn(e: io.Error) { Log.line("rollup: commands may be served out of turn: {e}") }

// Returns the queue, and the kind of place to take in it.
fn open_queue(folder: io.Folder, access: Access) -> (io.File, system.Lock) {
  if access is :reading { return (folder.open(queue_name), :shared) }
  file = folder.open_to_write(queue_name, create: false, durable: false) catch e {
    // A reader's place still keeps it behind the writers who came earlier.
    readable = folder.open(queue_name)
    warn(e)
    return (readable, :shared)
  }

  (file, :exclusive)
}

// Those behind wait until the file is closed.
fn reach_front(folder: io.Folder, access: Access) -> io.File? {
  (file, mode) = open_queue(folder, access)

  // The waiter moves up from the door as far as it can. It holds all that it has passed, so nobody
  // can get in front of it.
  wait_to_lock(file, door, 1, mode)
  var place = door
  for bit in reverse 0..=door_bit {
    step = 1 << bit
    if step <= place and try_lock(file, place - step, step, mode) { place -= step }
  }

  // It lets others in behind, and waits for those in front to leave.
  _ = try_lock(file, place + 1, door, :unlock)
  if place > 0 { wait_to_lock(file, 0, place, mode) }
  file
}

fn try_lock(file: io.File, at: Int, count: Int, mode: system.Lock) -> Bool {
  match Disk.lock(file.handle, at, count, mode) {
    :done => true
    :failed(:busy) => false
    :failed(reason) => fail file.error(reason)
  }
}

// This polls, because a lock on part of a file can only be tried, and not waited for. The pause
// grows with the wait, so that a short queue moves on within a millisecond or so, and the many
// commands in a long one don't take the processor from the one that they're waiting for.
fn wait_to_lock(file: io.File, at: Int, count: Int, mode: system.Lock) {
  var waited = 0ms
  while not try_lock(file, at, count, mode) {
    pause = min(1ms + waited / 500, 20ms)
    if tasks.sleep(pause) is not :woke { fail file.error(:canceled) }
    if waited < 10s <= waited + pause {
      Log.line("rollup: waiting for earlier commands in {file.name}")
    }

    waited += pause
  }
}
