// The button that puts a copy of the dress in the wardrobe.
import icons { Icon }
import ./name { Name }
import ./naming { NameDialog }
import ./studio
import ./wardrobe

pub view Keep() {
  var is_asking = false
  var offered: Text? = none

  action ask() {
    restart if running

    @offered = none
    @is_asking = true
    @offered = await wardrobe.name_to_offer()
  }

  fn keep_as(title: Name) {
    @is_asking = false
    kept = studio.keepsake(title) else return wardrobe.report_failure(
      "“{title}” wasn't kept. Only a dress that's out of the water can be, with some thread or salt."
    )

    wardrobe.keep(kept)
  }

  <button data-tip="Put a copy in the wardrobe" disabled={not studio.can_keep} on.click={ask()}>
    <Icon name={icons.bookmark_plus}/>"Keep"
  </button>
  if @is_asking {
    <NameDialog
      title="Keep this dress"
      accept="Keep it"
      offered={@offered}
      on.name={keep_as(value)}
      on.close={@is_asking = false}
    />
  }
}
