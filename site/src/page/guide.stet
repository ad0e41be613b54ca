// The page's title, and the guide that opens from it.
import icons { Icon }
import widgets/dialog
import widgets/shortcuts
import ./toolbar

pub view Title() {
  var is_guide_open = false

  <header class="panel title">
    <h1>"Sugar for Bodyguards"</h1>
    <button class="ghost small" on.click={@is_guide_open = true}>
      <Icon name={icons.book_open}/>
      "Guide"
    </button>
  </header>
  if @is_guide_open { <Guide on.close={@is_guide_open = false}/> }
}

view Guide(on.close) {
  <dialog.Dialog class="guide" aria-label="Guide" on.close={on.close()}>
    // Otherwise the focus would go to the button at the end, and scroll the guide there.
    <h2 tabindex="-1" autofocus>"What's going on"</h2>
    <p>
      "These caterpillars pay ants in syrup to keep the wasps off. Every drop comes out of their own "
      "growth, so each tries to keep just enough guards at the lowest rate. Every two drops that it "
      "keeps become a butterfly."
    </p>
    <ul>
      <li>
        <b class="syrup">"Drops"</b>" on a tag are what each guard gets, every three seconds. For "
        "two seconds after that changes, an arrow is orange for a rise, or green for a fall. It falls "
        "by itself if a payday leaves too little to cover it."
      </li>
      <li>
        <b class="guards">"Dots"</b>" are its guards, and empty rings are the ones it still wants. "
        "An orange dot is a steady guard. A white one is walking away, and won't fight a wasp."
      </li>
      <li>
        <b>"A question mark"</b>
        " is a guard who knows of better pay, or is getting none. She takes five seconds to walk "
        "off, and a matching offer brings her back, unless she has filled up."
      </li>
      <li>
        <b class="syrup">"A golden belly"</b>" is filling up. A full ant goes home at any price."
      </li>
      <li>
        <b class="wings">"A blue dot"</b>
        " is a full guard who has given notice. She takes no more pay, but stands her ground for "
        "five seconds more, while her caterpillar calls for another."
      </li>
    </ul>
    <p>
      <span class="temper-thrifty">"Thrifty"</span>" caterpillars want one guard, "
      <span class="temper-steady">"steady"</span>" ones two and "
      <span class="temper-wary">"wary"</span>" ones three. Most eggs take after their mothers."
    </p>
    <p>
      "A caterpillar that still has too little for a chrysalis after 75 seconds is overdue, and "
      "haggles as a thrifty one does. One with no guard at all is too nervous to eat well, and "
      "grazes two drops a second instead of three."
    </p>
    <p>
      "Try spilling sugar to lure the guards away, and then bringing a wasp. Or wait for dawn, when "
      "a whole night's chrysalises open together. Drag to pan, and scroll or pinch to zoom."
    </p>
    <h3>"Raise one of your own"</h3>
    <p>
      "Choose Adopt and tap a leaf. Its egg or caterpillar becomes your ward, or else the next egg "
      "there does. You can have one at a time, until you let it go. Order the rate that it pays and "
      "the guards that it wants, and it obeys within a second, whatever happens. Wanting fewer "
      "dismisses nobody, and the ants owe it no favors."
    </p>
    <p>
      "When your ward has fed for 40 seconds, a wasp sets out for it, by day or night. One guard "
      "will probably fail to stop her, and four always do. A chrysalis takes 75 seconds and 90 drops."
    </p>
    <p>
      "Your ward's call only reaches the ants close by. While it's feeding, tap any ant with Adopt to "
      "wave her over, at no cost. She's marked in pink, hears its offer, and sets off to ask for a "
      "post, though better pay can turn her aside. She won't come if she's full, or if your ward "
      "offers nothing or has the guards that it wants. Another caterpillar's guard hears you, but "
      "only leaves for better pay, and takes her usual five seconds, in which it can bid to keep her."
    </p>
    <p>
      "Ants give up on a leaf that three others are on their way to. One that you've waved doesn't "
      "count toward those three, and isn't put off by them. That lasts until she asks your ward for a "
      "post, turns to another errand, or is content where she is. She still forgets an offer after "
      "eight seconds, and gives up if she hears that there's no place."
    </p>
    <p>
      "Where creatures overlap, a tap picks the one on top. Look shows any caterpillar's account of "
      "what it has grazed, paid and survived. When your ward opens or is taken, a report compares it "
      "with the last ten wild lives. Only one that was yours from egg to opening can be your best."
    </p>
    <p class="wide-only">
      "Without a mouse, tab to the vine. The arrows pan, + and - zoom, and Enter uses your tool in "
      "the middle of the window. Tab on to your ward's orders, and change them with the arrows."
    </p>
    <shortcuts.Sheet class="wide-only" commands={toolbar.commands}/>
    <footer><button class="primary" on.click={on.close()}>"Back to the vine"</button></footer>
  </dialog.Dialog>
}
