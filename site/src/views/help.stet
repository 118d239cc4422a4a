// What the page is for, and how to use it.
import widgets/dialog
import widgets/shortcuts
import ../commands
import ../dialogs
import ../rules/bed { deep_clean_minutes, ordinary_clean_minutes }

pub view Help() {
  <dialog.Dialog aria-label="How it works" class="help" on.close={dialogs.close()}>
    <h2 tabindex="-1" autofocus>"How it works"</h2>
    <p>
      "You manage thirty beds from Monday morning to Tuesday morning. "
      "Get everyone into one that suits them within four hours, move as few others as you can, "
      "and leave room for tomorrow's planned admissions. Everyone here is made up."
    </p>
    <div class="parts">
      <section>
        <h3>"What you can do"</h3>
        <ul>
          <li>
            <strong>"Book a chain. "</strong>
            "Its beds are held, "
            "and each move is made as soon as its turn comes and its bed is clean."
          </li>
          <li>
            <strong>"Clean first. "</strong>
            "If a chain under way could be done sooner, its button says when. "
            "Press it, and the cleaners drop other work for its beds, so other chains may take longer. "
            "The latest press goes first, and you can undo it."
          </li>
          <li>
            <strong>"Plan ahead. "</strong>
            "Pick anyone on the plan to move them, and an empty bed to say where."
          </li>
          <li>
            <strong>"Close a bay "</strong>
            "with its padlock, to contain a bug or to save its beds for later. "
            "People can still leave it."
          </li>
        </ul>
      </section>
      <section>
        <h3>"What you're up against"</h3>
        <ul>
          <li>"A bay holds one sex until it's empty."</li>
          <li>
            "A bed takes {ordinary_clean_minutes} minutes to clean, or {deep_clean_minutes} after an isolated patient. "
            "Cleaners go to held beds first, in the order of booking, and at night there's only one."
          </li>
          <li>"Most discharges are late, so none is counted until it has happened."</li>
          <li>"From 21:00 people are marked as settled, and then stay put until 06:00."</li>
        </ul>
      </section>
      <section>
        <h3>"Keeping a bed for tomorrow"</h3>
        <ul>
          <li>
            "Until 07:00, pick a planned patient in the forecast, and a bed if you like. "
            "Booking a card makes its other moves, and keeps the last bed."
          </li>
          <li>
            "Nobody else gets a kept bed, and its bay stays for that sex. "
            "The forecast says “Making room” while someone has yet to move, and then counts the patient."
          </li>
          <li>
            "Cleaners take these beds after other held beds, even if you press Clean first. "
            "At 07:00 the patient is admitted, or joins the queue if the bed isn't ready."
          </li>
        </ul>
      </section>
      <section>
        <h3>"Releasing a kept bed"</h3>
        <ul>
          <li>
            "Until 07:00, pick its patient to release it. Moves that were made stay made. "
            "Whatever calls off a chain, such as closing its bay, frees the bed too."
          </li>
          <li>
            "Nothing is released for an emergency unless you say so. "
            "If one release would let someone in, the queue says “Needs a kept bed”, "
            "and their panel has a button for it."
          </li>
          <li>"You can undo keeping and releasing. The autopilot never keeps a bed."</li>
        </ul>
      </section>
      <section>
        <h3>"When the clock stops"</h3>
        <ul>
          <li>
            "When someone waiting had no way in and gets one, "
            "or had only cards that risk a bug and gets one that doesn't, even by your own decision."
          </li>
          <li>
            "When someone arrives, a bug is reported, a closed bay is clear of one, "
            "or a discharge calls off a chain, and at 20:00, 06:00 and 07:00."
          </li>
          <li>
            "While someone waiting has no chain booked, at each discharge and as each chain is done."
          </li>
          <li>"When you pick someone, release a bed or undo."</li>
        </ul>
      </section>
      <shortcuts.Sheet commands={commands.all} class="wide-only"/>
    </div>
    <footer><button class="primary" on.click={dialogs.close()}>"Got it"</button></footer>
  </dialog.Dialog>
}
