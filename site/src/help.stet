// The button that explains the page, and its dialog.
import icons { Icon }
import widgets/dialog
import widgets/shortcuts
import ./commands
import ./lake { total_specks }
import ./strain { thread_strength }

pub view Help() {
  var is_open = false

  <button class="ghost" on.click={@is_open = true}><Icon name={icons.info}/>"How it works"</button>
  if @is_open {
    <dialog.Dialog class="help" aria-label="How it works" on.close={@is_open = false}>
      <h2 tabindex="-1" autofocus>"How it works"</h2>
      <p>
        <strong>"Salt sticks under water, and never to wax. "</strong>
        "It grows fastest on tips and outer edges, and starves in the folds. Wax doesn't take on "
        "thread that's already salted."
      </p>
      <p>
        <strong>"A thread carries {thread_strength} specks. "</strong>
        "Threads share a load, and salted thread can't snap. So the weak spots are wax, and "
        "whatever stayed above the water or was sponged bare. When a yellow notice says that the "
        "threads are near their limit, the salt waits three seconds, so that you can lift it out."
      </p>
      <p>
        <strong>"A piece falls when nothing connects it to the hanger. "</strong>
        "The brine holds everything up, so that waits until you lift the dress out. A snip drops "
        "only what it cuts loose, and thread that was already untied stays until the lift. "
        "Scissors don't cut salt."
      </p>
      <p>
        <strong>"Sponge rubs salt away, and leaves thread and wax. "</strong>
        "What it wipes dissolves, and can stick again in a later dip. Whatever was hanging by that "
        "salt falls when you let go, but a reload brings back any thread that fell."
      </p>
      <p>
        <strong>"Mirror does the same on both sides. "</strong>
        "Two sides that match will go on matching, except at the hanger's hook, which is lopsided."
      </p>
      <p>
        <strong>"There are always {total_specks.with_commas()} specks. "</strong>
        "Rinse dissolves them all again, and keeps your threads."
      </p>
      <p>
        <strong>"Keep puts a copy in the wardrobe, salt and all. "</strong>
        "A reload brings back only your latest threads and wax, so keep a soak that you like. From "
        "the wardrobe you can hang it up again, or save it as a file for a friend to add to theirs. "
        "The arrow keys move from card to card."
      </p>
      <p>
        <strong>"To draw with the keyboard, Tab to the dress. "</strong>
        "The arrow keys move the tool, faster with Shift, and Space starts or ends a stroke."
      </p>
      <shortcuts.Sheet commands={commands.all}/>
      <button on.click={@is_open = false}>"Close"</button>
    </dialog.Dialog>
  }
}
