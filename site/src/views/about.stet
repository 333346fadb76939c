// What the world is, how to read the picture, and the keys.
import widgets/dialog { Dialog }
import widgets/shortcuts
import ../state/commands

pub view About() {
  <Dialog class="about" aria-label="About" on.close={commands.run(:about)}>
    // The focus would otherwise go to the button, and scroll a short window to the bottom.
    <h2 tabindex="-1" autofocus>"Books That Never Go Home"</h2>
    <p>
      "In this city, a library book stays at whichever branch it's returned to. "
      "You draw the vans' rounds, and paint the streets with tastes and commutes."
    </p>
    <dl class="legend">
      <dt>"Fans"</dt>
      <dd>"Each spine is one book. The rim shows what the streets around would like."</dd>
      <dt>"Carts"</dt>
      <dd>
        "From the left: books to shelve, books held for readers, and requested books and transfers that are waiting."
      </dd>
      <dt>"Threads"</dt>
      <dd>
        "A solid one is a request, pulling on the copy that can arrive soonest. A title's requests are filled in order."
      </dd>
      <dt>"Goals"</dt>
      <dd>
        "On a branch's card, set how many different titles of each subject it should stock. 0 is no goal."
      </dd>
      <dt>"Transfers"</dt>
      <dd>
        "A dashed thread is a transfer: a duplicate on its way to a branch that lacks its title and is short of its goal. A request can still take it."
      </dd>
      <dt>"Vans"</dt>
      <dd>
        "Requested books board first, and then transfers. Spare room carries duplicates away from a branch that's overflowing, which glows orange. "
        "Choose a subject under “Send away first” on its card, and that subject's duplicates go before any others."
      </dd>
      <dt>"Lamps"</dt>
      <dd>"Somebody is at home, reading."</dd>
    </dl>
    <p>
      "Scroll or pinch to zoom. With a tool in hand, drag with the right button or two fingers. "
      "Or Tab to the map: the arrows move it, finely with Shift, + and − zoom, and Enter taps it."
    </p>
    <shortcuts.Sheet commands={commands.all}/>
    <footer>
      <button class="primary" on.click={commands.run(:about)}>"Back to the city"</button>
    </footer>
  </Dialog>
}
