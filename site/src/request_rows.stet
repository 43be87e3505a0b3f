// The requests that a member has made.
import locale
import ../../src/asking { MyRequest, Standing }
import ./crop_art { CropArt }
import ./gift_parts { ArrivalButtons, GiftHints, UnsentButtons }
import ./request_forms { ChangeRequestDialog, ObstacleWarning }
import ./wording

pub view RequestRow(request: MyRequest, standing: Standing, is_giver_disabled: Bool = false) {
  live name = request.variety.name
  var is_changing = false

  <li>
    <CropArt crop={request.variety.crop} class="thumb"/>
    <div>
      <a class="title" href="/varieties/{request.variety.id}">{@name}</a>
      <small class="progress">{progress(request)}</small>
      <small class="purpose">{wording.purpose_text(request.terms.purpose)}</small>
      if request.status is :waiting {
        <ObstacleWarning
          variety={request.variety}
          purpose={request.terms.purpose}
          standing={standing}
        />
      }
      <GiftHints gift={request} is_giver_disabled={is_giver_disabled} today={standing.today}/>
    </div>
    if request.status is :waiting {
      <button
        class="small"
        aria-label="Change your request for {@name}"
        on.click={@is_changing = true}
      >
        "Change"
      </button>
      <button
        class="ghost small"
        aria-label="Withdraw your request for {@name}"
        on.click={await Server.asking.withdraw(request.id)}
      >
        "Withdraw"
      </button>
    }
    if request.status is :given | :mailed | :lost {
      <ArrivalButtons gift={request} today={standing.today}/>
    }
    if request.unsent is some(unsent) {
      <UnsentButtons
        gift={request}
        unsent={unsent}
        is_giver_disabled={is_giver_disabled}
        today={standing.today}
      />
    }
    if @is_changing {
      <ChangeRequestDialog request={request} standing={standing} on.close={@is_changing = false}/>
    }
  </li>
}

fn progress(request: MyRequest) -> Text {
  (giver, day) = (request.giver_name, locale.moment_date(request.since))
  match request.status {
    :waiting => "Waiting for {giver} since {day}"
    :withdrawn => "Withdrawn on {day}"
    :declined => "{giver} declined on {day}"
    :lapsed => "{giver}'s listing ended on {day}"
    :given => "{giver} said yes on {day}, and will mail it"
    :mailed => "{giver} mailed it on {day}"
    :lost => "Reported lost on {day}"
    :arrived => "Arrived on {day}"
    :called_off(:by_asker) => "You called it off on {day}"
    :called_off(_) => "{giver} called it off on {day}"
  }
}
