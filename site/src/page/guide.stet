// The field guide, which says how to read the picture.
import icons { Icon }
import widgets/shortcuts
import ../rules/flora { Species }
import ./dialogs { Frame }
import ./keys
import ./toolbar

pub view Guide() {
  <Frame
    class="guide"
    title="Field guide"
    close_label="Close the guide"
    on.close={dialogs.show_guide(false)}
  >
    <p>
      "Pikas are small relatives of rabbits, and they stay awake all winter under the rocks. "
      "Mild flowers can be eaten at once, but soon spoil. Bitter ones keep, and mellow with age."
    </p>
    <ul class="timelines">
      for species in Species.all { <Timeline species={species}/> }
    </ul>
    <p>
      "Each haypile is a calendar, with a spoke for every week of winter from left to right. "
      "Its pika finds the leanest week, and fetches a flower that will be just right by then."
    </p>
    <p>
      "A bubble over a den shows a flower that's missing, so sow some nearby. "
      "Lower the snow line, and the pikas plan for a longer winter, if they still have time."
    </p>
    <p>
      "If it's too late to sow, press Feed on a pika's card. It eats its fill from the biggest "
      "other haypile that has a good sprig, but not what's still too bitter, and that neighbor has "
      "less. If it's still hungry, press again for the next pile."
    </p>
    <p>
      "The outlook says exactly who will starve within a year if you do nothing more. "
      "A red flag marks each of their dens. Press the outlook in the banner for a list."
    </p>
    <p>
      "It's worked out afresh whenever you sow, feed or move the snow line. "
      "One handful anywhere can change every pika's luck a little, even across the stream."
    </p>
    <p>
      "At a chosen den, the turquoise outline is the ground that its pika can reach just now, "
      "so sow inside it. The big ring is round the den, and the smaller one round its pika. "
      "A little white ring is the plant that it's going to gather, "
      "and the dots are the plants that it knows and can reach."
    </p>
    <details>
      <summary>"Keys"</summary>
      <shortcuts.Sheet commands={keys.commands}/>
      <p>
        <small>
          "On the picture, the arrows move a ring, + and − zoom, and Enter touches the ring."
        </small>
      </p>
    </details>
  </Frame>
}

// The bar is as long as the longest that any flower keeps.
view Timeline(species: Species) {
  longest = Species.gentian.keeps

  <li class={species.name}>
    <b><Icon name={toolbar.icon_of(species)} class="petals"/>{species.label}</b>
    <small>{toolbar.keeping_qualities(species)}</small>
    <div class="weeks-kept">
      if not species.is_mild() {
        <i class="portion bitter" style.width="{species.mellows * 100 / longest}%"></i>
      }
      <i class="portion" style.width="{(species.keeps - species.mellows) * 100 / longest}%"></i>
    </div>
  </li>
}
