// The trials that have been written down. It's kept apart from the world, so nothing that's done to
// it can touch the glass.
import ./trial { Finding, Trial }

// `shards` is none until its glass has fallen apart.
pub data Entry { key number: Int, trial: Frozen<Trial>, shards: Size? = none }

// Each trial has a page, which is left blank if it's removed. `compared` is a trial's number.
pub type Notebook { pages: List<Entry?> = [], pub readonly compared: Int? = none }
  // Trials are numbered from 1, and no number is used twice.
  claim every i, page in @pages {
    if page is some(entry) { entry.number == i + 1 }
  }
  claim every method { @pages.size >= old @pages.size }
  // A trial never changes, except that its shards are counted once. One that's gone stays gone.
  claim every method {
    every i, page in old @pages {
      if @pages[i] is some(now) {
        page is some(was)
          and identical(now.trial, was.trial)
          and (was.shards is none or now.shards == was.shards)
      }
    }
  }
  // Only Remove drops one.
  claim every method except [remove] {
    every i, page in old @pages { page is none or @pages[i] is not none }
  }
  claim if @compared is some(number) { @get(number) is not none }

pub fn Notebook.new() -> Notebook { Notebook {} }

pub fn Notebook.get(self, number: Int) -> Entry? {
  if 1 <= number <= @pages.size { @pages[number - 1] } else { none }
}

// The oldest comes first.
pub fn Notebook.entries(self) -> List<Entry> { @pages.filter_map(page => page) }

pub fn Notebook.compared_entry(self) -> Entry? { @get(try @compared) }

pub fn Notebook.take_down(edit self, finding: Finding, is_led_by_person: Bool) {
  claim never panics
  claim @compared == old @compared

  // A first crack gets the next page, unless she's leading herself. Nothing else gets one.
  claim if finding is :cracked(trial) and is_led_by_person {
    identical(@pages, old @pages + [some(Entry { number: old @pages.size + 1, trial })])
  } else {
    @pages.size == old @pages.size
  }

  // Shards are counted for the trial of the glass that fell apart, and for no other.
  claim every i, page in old @pages {
    if page is some(was) and was.shards is none and @pages[i] is some(now) {
      now.shards
        == if finding is :fell_apart(glass_number, shards)
            and glass_number == was.trial.glass_number {
              some(shards)
            } else {
              none
            }
    }
  }

  match finding {
    :cracked(trial) => if is_led_by_person { @pages.push(Entry { number: @pages.size + 1, trial }) }
    :fell_apart(glass_number, shards) => for edit page in @pages {
      if edit page is some(entry) and entry.trial.glass_number == glass_number {
        entry.shards = entry.shards else shards
      }
    }
  }
}

// None turns the comparison off.
pub fn Notebook.compare(edit self, number: Int?) {
  claim identical(@pages, old @pages)
  claim @compared == if number is some(it) and @get(it) is none { old @compared } else { number }

  if number is some(it) and @get(it) is none { return }
  @compared = number
}

pub fn Notebook.remove(edit self, number: Int) {
  claim @get(number) is none
  claim every other: Int { other == number or identical(@get(other), old @get(other)) }
  claim @compared == if old @compared == number { none } else { old @compared }

  if @get(number) is none { return }
  if @compared == number { @compared = none }
  @pages[number - 1] = none
}
