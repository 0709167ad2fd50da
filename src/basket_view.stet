// What comes back up in the basket.
import ./bargain { Outcome }
import ./granary
import ./neighbor { Deal, Neighbor, max_rejections }
import ./vale { Village }
import ./wording { bushels, crowns, paragraph }

table agreement(village: Village) -> Str {
  :nettlebed => "Widow Crake checks the sum twice, and makes her mark."
  :quarle    => "Parson Ames sends up a receipt, and a short sermon on eclipses."
  :rushby    => "Old Tom Sedge sends up his thanks, and an eel."
  :thorn     => "Reeve Maddock cuts the tally stick, and keeps the longer half."
  :yarrow    => "The miller's twins both sign, so that it's legal."
}

table rebuff(village: Village, was_close: Bool) -> Str {
  :nettlebed | true  => "Widow Crake takes a long time to say no. That was close."
  :nettlebed | false => "Widow Crake sends your offer back, wrapped around a nettle. Not close."
  :quarle    | true  => "Parson Ames is tempted, but resists. That was close."
  :quarle    | false => "Parson Ames will pray for you, since you're on the way. Not close."
  :rushby    | true  => "Old Tom Sedge would, but his wife is listening. That was close."
  :rushby    | false => "You can hear Old Tom Sedge laughing from up here. Not close."
  :thorn     | true  => "Reeve Maddock gets out his tally stick, and puts it back. That was close."
  :thorn     | false => "Reeve Maddock asks whether the air is very thin up there. Not close."
  :yarrow    | true  => "One of the miller's twins says yes, and the other no. That was close."
  :yarrow    | false => "The miller's twins agree for once: no. Not close."
}

fn rejection(neighbor: Neighbor, was_close: Bool) -> Text {
  title = neighbor.village.title
  sequel = if not neighbor.uses_basket() {
    departure(neighbor.village)
  } else if neighbor.rejections_this_week >= max_rejections {
    "{title} won't bargain again this week."
  } else if neighbor.is_one_rejection_from_leaving() {
    "One more such offer, and {title} will leave the basket, and sell you none of this year's grain."
  } else {
    "One more such offer, and {title} will walk away."
  }

  paragraph("{rebuff(neighbor.village, was_close)} {sequel}")
}

pub fn departure(village: Village) -> Text {
  "{village.title} has left the basket. It won't bargain, or sell you this year's grain."
}

fn receipt(neighbor: Neighbor, summary: Str, treasury: Int) -> Text {
  paragraph(
    "{agreement(neighbor.village)} {summary} Goodwill {neighbor.goodwill}, treasury {treasury.with_commas()}."
  )
}

fn reckoning(deal: Deal) -> Text {
  "{crowns(deal.crowns())} for {bushels(deal.bushels)} at {deal.price}"
}

pub fn payment(neighbor: Neighbor, outcome: Outcome, treasury: Int) -> Text {
  match outcome {
    :rejected(was_close) => rejection(neighbor, was_close)
    :struck(deal) => {
      rest = if neighbor.grievance() > 0 {
        ", which leaves {neighbor.grievance()} unpaid"
      } else {
        ""
      }

      receipt(neighbor, "You pay {neighbor.village.title} {reckoning(deal)}{rest}.", treasury)
    }
  }
}

pub fn sale(neighbor: Neighbor, outcome: Outcome, treasury: Int) -> Text {
  title = neighbor.village.title
  match outcome {
    :rejected(was_close) => rejection(neighbor, was_close)
    :struck(deal) if deal.price == 0 =>
      receipt(neighbor, "You save {title} {bushels(deal.bushels)} as a gift.", treasury)
    :struck(deal) => receipt(neighbor, "{title} pays you {reckoning(deal)}.", treasury)
  }
}

pub fn purchase(village: Village, count: Int, cost: Int, stock: Int, treasury: Int) -> Text {
  "You buy {bushels(count)} from {village.title} for {crowns(cost)}.\n"
    + "Granary {stock}/{granary.capacity}, treasury {treasury.with_commas()}."
}
