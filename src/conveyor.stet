// Spreads a stream of jobs over the cores, and takes their results in order.
//
// A job and its result travel on a *tray*. One core drives: it loads trays, and unloads them when
// they come back. Unlike in `cores.fold_stream`, each worker keeps a state of its own between jobs,
// and a few trays are used over and over, so their buffers stay in the processor's caches.
import cores
import tasks { Notify }

pub port type Belt<T: Owned> {
  waiting: Deque<(Int, T)>,
  finished: List<(Int, T)>,
  is_closed: Bool,
  loaded: Notify,
  worked: Notify,
}

pub fn new<T: Owned>() -> Belt<T> {
  Belt {
    waiting: Deque(),
    finished: [],
    is_closed: false,
    loaded: Notify.new(),
    worked: Notify.new(),
  }
}

// Calls `drive`, which calls `run`, while workers take the trays. There are no more of them than of
// jobs, where that's known. If anything fails, so does this.
pub inline fn with_workers<T: Owned, S, E: Copy>(
  belt: port Belt<T>,
  max_jobs: Int,
  new_state: concurrent fn() -> S,
  work: concurrent fn(edit S, edit T) fails E,
  drive: concurrent fn() fails E,
) fails E {
  cores.each(1 + max_jobs.clamp(1, min(cores.count(), 255)), core => {
    if core == 0 {
      drive()
      return belt.close()
    }

    var state = new_state()
    loaded = belt.loaded_signal()
    while loaded.wait_until(() => belt.has_news()) and not belt.has_closed() {
      var job = belt.start() else continue
      work(edit state, edit job.1)
      belt.finish(job)
    }
  })
}

// Loads trays until `load`, which is given how many came before, returns false, and unloads them in
// that order. New trays are copies of `empty`. There's at most one for each core and `spare_count`
// more.
pub fn run<T: Owned + Copy, E>(
  belt: port Belt<T>,
  empty: T,
  spare_count: Int,
  load: fn(Size, edit T) -> Bool fails E,
  unload: fn(edit T) fails E,
) fails E | NoAnswer {
  max_trays = cores.count() + spare_count
  worked = belt.worked_signal()
  var loaded_count = 0, unloaded_count = 0, has_more = true
  while has_more or unloaded_count < loaded_count {
    var returned = belt.collect(unloaded_count)
    if returned is none and (not has_more or loaded_count - unloaded_count == max_trays) {
      :ok(oldest) = worked.wait_for_item(() => belt.collect(unloaded_count)) else fail NoAnswer {}
      returned = oldest
    }

    if edit returned is some(full) {
      unload(edit full)
      unloaded_count += 1
    }

    var tray = (take returned) else copy empty
    has_more = has_more and load(loaded_count, edit tray)
    if has_more {
      belt.put((loaded_count, tray))
      loaded_count += 1
    }
  }
}

internal fn Belt.loaded_signal(self) -> Notify { @loaded }

internal fn Belt.worked_signal(self) -> Notify { @worked }

internal fn Belt.has_news(self) -> Bool { @is_closed or @waiting.size > 0 }

internal fn Belt.has_closed(self) -> Bool { @is_closed }

internal fn Belt.put(edit self, take job: (Int, T)) {
  @waiting.push_back(job)
  @loaded.wake_one()
}

internal fn Belt.start(edit self) -> (Int, T)? { @waiting.pop_front() }

internal fn Belt.finish(edit self, take job: (Int, T)) {
  @finished.push(job)
  @worked.wake_all()
}

internal fn Belt.collect(edit self, number: Int) -> T? {
  (_, tray) = @finished.swap_remove(try @finished.find_where(job => job.0 == number))
  tray
}

internal fn Belt.close(edit self) {
  @is_closed = true
  @loaded.wake_all()
}
