// The controls for keeping and deleting a packing, and the notices about what's stored.
import icons { Icon }
import widgets/dialog
import ../rules/collection { Refusal }
import ../rules/packings { Kept }
import ./kept
import ./state

fn reason_for(refusal: Refusal) -> Text {
  match refusal {
    :no_name => "Give it a name."
    :name_too_long => "A name can have at most {collection.longest_name} characters."
    :name_taken(name) => "There's already a packing called “{name}”."
    :arrangement_taken(name) => "This arrangement already has a name: “{name}”."
    :full => "You can keep {collection.most_kept} packings. Delete one first."
  }
}

pub view KeepButton() {
  var is_naming = false

  <button id="keep" on.click={@is_naming = true}>"Keep this packing"</button>
  if @is_naming { <Naming on.close={@is_naming = false}/> }
}

view Naming(on.close) {
  var name = ""
  var problem = ""

  fn keep() {
    now = state.snapshot else return
    kept.keep(@name, now.contents()) catch refusal {
      @problem = reason_for(refusal)
      return
    }

    on.close()
  }

  <dialog.Dialog aria-labelledby="naming" on.close={on.close()}>
    <form on.submit={keep()}>
      <h2 id="naming">"Keep what stands in the fridge"</h2>
      <label>
        "Name"
        <input autofocus autocomplete="off" value={edit @name} on.input={@problem = ""}/>
      </label>
      if not @problem.is_empty() { <p class="danger" role="alert">{@problem}</p> }
      <footer>
        <button type="button" on.click={on.close()}>"Cancel"</button>
        <button class="primary">"Keep"</button>
      </footer>
    </form>
  </dialog.Dialog>
}

action ask_to_delete(own: Kept) {
  skip if running

  if await dialog.confirm("Delete “{own.name}”?", accept: "Delete", is_destructive: true) {
    kept.delete(own)
    Window.focus("keep")
  }
}

pub view DeleteButton(own: Kept) {
  <button aria-label="Delete {own.name}" on.click={ask_to_delete(own)}>
    <Icon name={icons.x}/>
  </button>
}

pub view StorageNotices() {
  if kept.left_out > 0 {
    <div class="notice alert warning" role="alert">
      <span>
        "Left out {kept.left_out.with_noun("kept packing", "kept packings")} that came back "
        "damaged or impossible."
      </span>
      <button class="small" on.click={kept.forget_left_out()}>"Dismiss"</button>
    </div>
  }
  if kept.has_failed {
    <p class="notice alert danger" role="alert">
      "This browser won't save your packings, so changes to them will be lost on a reload."
    </p>
  }
}
