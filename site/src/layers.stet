// The browser's Back and Forward. The album, and a replay that began here, are layers over my
// round. Each takes a step in the history for as long as it's open, so that Back closes it and
// leaves the round alone.
import browser
import router

import ./album
import ./links
import ./replay

type Layer = album | watching

// Both lists run from the bottom up. The address names its layers as in "#album/watching".
live open = Layer.all.filter(layer => match layer {
  :album => album.is_open
  :watching => replay.is_on
})

live named = router.fragment().split('/').list().filter_map(name => Layer.from_name(name))

pub live are_in_address = not @named.is_empty()

// This starts again at every new address, even one that it has gone to itself.
task follow_address {
  restart on router.url

  // Closing comes first. Otherwise a layer that Back has just left would be given its step again,
  // and a link's replay, which isn't a layer, would be stopped as soon as it had begun.
  close_unnamed()
  if links.code_in(router.fragment()) is some(code) {
    await links.play(code)
  } else {
    await correct_address()
  }
}

fn close_unnamed() {
  if not @named.has(:watching) { replay.stop() }
  if not @named.has(:album) { album.close() }
}

// Waits until the address differs from what's open, and then moves it one step nearer. An address
// never opens a layer, so one that Forward or a reload has come to is just left again.
fn correct_address() {
  // The browser takes a moment to follow a step back, and until then the router would drop another.
  while not router.url.ends_with(window.location.hash) { await Window.wait_for(["hashchange"]) }

  await until @named != @open
  if @named.size < @open.size {
    router.step(address_of(@open[..@named.size + 1]))
  } else {
    router.return_to(address_of(@named[..@named.size - 1]))
  }
}

fn address_of(layers: [Layer]) -> Href {
  round = Href.on_this_site(router.url.cut('#').0) else router.with_current_query("./")
  match layers {
    [] => round
    [only] => "{round}#{only.name}"
    [lower, upper, ..] => "{round}#{lower.name}/{upper.name}"
  }
}
