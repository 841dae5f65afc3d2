// The wardrobe's button and its dialog, which has a card for each kept dress.
import browser
import icons { Icon }
import uploads
import widgets/dialog
import ./keepsake { Keepsake }
import ./name { Name }
import ./naming { NameDialog }
import ./outlook { specks }
import ./paint/likeness { paint_likeness }
import ./studio
import ./wardrobe { Card }

// The position of the card that last had the focus.
var current = 0

pub view Wardrobe() {
  fn open() {
    @current = 0
    wardrobe.open()
  }

  // Its card will come first.
  fn add(file: File) {
    Window.scroll("wardrobe", 0, 0)
    wardrobe.add_from_file(file)
  }

  <button data-tip="Browse the dresses that you've kept" on.click={open()}>
    <Icon name={icons.shirt}/>"Wardrobe"
  </button>
  if wardrobe.is_open {
    <dialog.Dialog
      id="wardrobe"
      class="wardrobe"
      aria-label="Wardrobe"
      on.close={wardrobe.close()}
      on.keydown={browse(event)}
    >
      <header>
        <h2 tabindex="-1" autofocus>"Wardrobe"</h2>
        <uploads.FileButton multiple={false} on.files={for file in value { add(file) }}>
          <Icon name={icons.file_plus}/>"Add from a file"
        </uploads.FileButton>
        <button class="ghost icon" aria-label="Close" on.click={wardrobe.close()}>
          <Icon name={icons.x}/>
        </button>
      </header>
      <Rail/>
    </dialog.Dialog>
  }
}

// From anywhere but a card, the first arrow goes to the current one.
fn browse(event: KeyEvent) {
  count = Window.find(".kept", "class").size
  if count == 0 or event.ctrl or event.alt or event.meta { return }
  step = Window.find(".kept:focus-within", "class").size
  to = match event.key {
    "ArrowLeft" => @current - step
    "ArrowRight" => @current + step
    "ArrowUp" => @current - step * cards_across()
    "ArrowDown" => @current + step * cards_across()
    "Home" => 0
    "End" => count - 1
    else => return
  }

  event.prevent_default()
  Window.focus_match(".kept", to.clamp(0, count - 1))
}

fn cards_across() -> Int {
  style = window.get_computed_style(document.element("ul#rail"))
  style.get_property_value("grid-template-columns").words().list().size
}

view Rail() {
  if wardrobe.is_unavailable {
    <p class="empty" role="alert">"This browser won't let the page look in the wardrobe."</p>
    return
  }

  cards = wardrobe.cards else return

  if cards.is_empty() {
    <p class="empty">
      "Nothing hangs here yet. Lift a dress out of the lake and press Keep, or add one from a file."
    </p>
    return
  }

  if not studio.is_dry {
    <p class="muted">"Lift your dress all the way out before you hang up another."</p>
  }
  <ul id="rail" class="rail">
    for i, card in cards { <DressCard card={card} on.focusin={@current = i}/> }
  </ul>
}

view DressCard(card: Card, ...li) {
  <li
    class="kept"
    tabindex="-1"
    aria-labelledby="name-{card.id}"
    aria-busy={card.contents is :unread}
    ...
  >
    match card.contents {
      :unread => <div class="likeness skeleton"></div>
      :unreadable => {
        <div class="likeness"><Icon name={icons.file_x}/></div>
        <h3 id="name-{card.id}">"This dress can't be read."</h3>
        <div class="choices"><Remove id={card.id} title="the dress that can't be read"/></div>
      }
      :readable(kept) => {
        <Likeness kept={kept}/>
        <hgroup>
          <h3 id="name-{card.id}">{kept.name}</h3>
          <p>{specks(kept.dress.salt)}</p>
        </hgroup>
        <Choices id={card.id} kept={kept}/>
      }
    }
  </li>
}

view Choices(id: Text, kept: Frozen<Keepsake>) {
  var is_renaming = false

  fn hang_up() {
    studio.hang_up(kept.value)
    wardrobe.close()

    // On a phone, the wardrobe's button is far below the dress.
    Window.scroll_into_view("scene")
  }

  fn rename(title: Name) {
    @is_renaming = false
    wardrobe.rename(id, kept, title)
  }

  <div class="choices">
    <button class="hang" disabled={not studio.is_dry} on.click={hang_up()}>"Hang it up"</button>
    <button class="ghost" on.click={@is_renaming = true}>"Rename"</button>
    <button class="ghost" on.click={wardrobe.save_as_file(kept.value)}>"Save as a file"</button>
    <Remove id={id} title="“{kept.name}”"/>
  </div>
  if @is_renaming {
    <NameDialog
      title="Rename this dress"
      accept="Rename it"
      offered={kept.name}
      on.name={rename(value)}
      on.close={@is_renaming = false}
    />
  }
}

view Remove(id: Text, title: Text) {
  <button class="ghost" on.click={wardrobe.remove(id, title)}>"Remove"</button>
}

// Painting takes a while, so it waits until the card is about to be seen. Until then the canvas
// has no width, and so takes no memory.
view Likeness(kept: Frozen<Keepsake>) {
  var has_come_near = false

  fn paint_when_near(canvas: HTMLCanvasElement) {
    IntersectionObserver(
      entries => if not @has_come_near and entries.any(entry => entry.is_intersecting) {
        @has_come_near = true
        paint_in_turn(canvas, kept)
      },
      scroll_margin: "300px",
    ).observe(canvas)

    // A restart of the browser's graphics leaves it blank.
    canvas.on_contextrestored(_ => paint_in_turn(canvas, kept))
  }

  <canvas
    class="likeness"
    width="0"
    role="img"
    aria-label="A picture of {kept.name}"
    on.mount={paint_when_near(element)}
  ></canvas>
}

// One picture to a frame lets the page answer in between.
action paint_in_turn(canvas: HTMLCanvasElement, kept: Frozen<Keepsake>) {
  queue if running

  if not canvas.is_connected { return }
  paint_likeness(canvas, kept.dress)
  _ = await Window.next_frame()
}
