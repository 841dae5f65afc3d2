// Weighs the dress for the page's advice, and pauses the salt when that says to lift it soon.
part of studio

// This takes too long to work out in every frame, so it's renewed after each change that a person
// makes, and a few times a second in the water.
pub var outlook = Outlook.of(@lake, max_depth)

// How many specks the latest change dropped.
var just_fell = 0

pub live status = @outlook.describe(@lake, @winch.phase, @just_fell)
pub live is_near_limit = @winch.phase == :lowered and @outlook.is_near_limit(@lake)

fn renew_advice(fallen: [Scrap]) {
  @just_fell = fallen.count(scrap => scrap.cell.is_salt())
  @outlook = Outlook.of(@lake, controls.dip_depth)
}

fn weigh() {
  @lake.weigh()
  @outlook = Outlook.of(@lake, controls.dip_depth)
}

task watch_the_strain {
  run while not @is_dry

  // Otherwise a lift that's turned back could bring up the notice from an old weighing.
  restart on @winch.phase

  loop {
    weigh()
    await sleep(400ms)
  }
}

// How long the salt waits, each time that the notice says that the threads are near their limit.
const time_to_act = 3s

task pause_at_the_notice {
  run while @is_near_limit

  pause_the_salt()
}

// The time counts from the first frame that shows the notice, and runs on if the notice goes.
action pause_the_salt() {
  restart if running

  _ = await Window.next_frame()
  await sleep(time_to_act)
}
