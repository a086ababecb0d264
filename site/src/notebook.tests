import ./names { Names }
import ./trial { step_and_observe }
import ./world { World }

// A goblet's trial, as if it had been glass number 0.
fn goblet_trial() -> Trial {
  var world = World.new()
  world.handle(:slide(14))
  world.handle(:sing_out(true))
  loop {
    if step_and_observe(edit world, Names.new()) is some(:cracked(trial)) {
      return trial.into_owned()
    }
  }
}

fn Notebook.crack(edit self, trial: Trial, glass_number: Int, is_led_by_person: Bool = true) {
  @take_down(:cracked(Frozen.of(Trial { ..trial, glass_number })), is_led_by_person)
}

fn Notebook.counts(self) -> List<(Int, Size?)> { @entries().map(it => (it.number, it.shards)) }

test "a trial's shards are its own glass's, whoever is leading her when that falls apart" {
  var notebook = Notebook.new()
  trial = goblet_trial()

  // The first glass is replaced while it cracks, and she breaks the second by herself.
  notebook.crack(trial, 1)
  notebook.crack(trial, 2, is_led_by_person: false)
  notebook.take_down(:fell_apart(2, 20), true)
  expect notebook.counts() == [(1, none)]

  notebook.crack(trial, 3)
  notebook.take_down(:fell_apart(3, 30), false)
  notebook.take_down(:fell_apart(3, 31), true)
  expect notebook.counts() == [(1, none), (2, 30)]

  // This one is removed while it cracks.
  notebook.crack(trial, 4)
  notebook.remove(3)
  notebook.take_down(:fell_apart(4, 40), true)
  expect notebook.counts() == [(1, none), (2, 30)]
}

test "removing a trial frees no number, and only ends its own comparison" {
  var notebook = Notebook.new()
  trial = goblet_trial()
  for glass_number in 1..=3 { notebook.crack(trial, glass_number) }
  notebook.compare(2)
  notebook.remove(3)
  expect notebook.compared == 2
  notebook.remove(2)
  notebook.compare(2)
  notebook.crack(trial, 4)
  expect notebook.compared is none and notebook.entries().map(it => it.number) == [1, 4]
}
