// What an email says. It has a part for each of its topics, and the first part gives its subject.
// If the player's down payment is short, it ends by saying how much more that needs.
part of notices

data Wording { subject: Text, text: Text }

type Topic = left_out | left_out_with_number | standing | payments

// An email's topics, in order. `status` is the player's as it's sent.
table topics(was_left_out: Bool, has_moved: Bool, status: Status) -> List<Topic> {
  true  | false | :waiting          => [:left_out_with_number, :payments]
  true  | _     | :waiting or :held => [:left_out, :standing, :payments]
  // They've been printed or canceled since, so being left out no longer matters.
  true  | _     | _                 => [:standing, :payments]
  false | true  | _                 => [:standing, :payments]
  // Being held isn't news here, but a player who has paid would otherwise expect a jersey.
  false | false | :held             => [:payments, :standing]
  false | false | _                 => [:payments]
}

fn wording(db: State, news: News) -> Wording {
  standing = standings.all(db).get(news.player_id) else Standing {}
  still_needed = balances.still_needed(db, news.player_id)
  parts = topics(news.was_left_out, news.has_moved, standing.status)
    .filter(topic => topic is not :payments or news.has_new_paid)
    .map(topic => match topic {
      :left_out => about_left_out()
      :left_out_with_number => about_left_out_with_number(standing)
      :standing => about_standing(standing, still_needed)
      :payments => about_balance(balances.of_player(db, news.player_id))
    })

  var text = parts.map(part => copy part.text).join(" ")
  if still_needed > 0 { text.add(" {reminder_to_pay(still_needed)}") }
  Wording { subject: parts[0].subject, text }
}

fn about_left_out() -> Wording {
  Wording {
    subject: "Your jersey was left out of a batch",
    text: "A batch for your team was sent to print without your jersey, which didn't have its down payment.",
  }
}

fn about_left_out_with_number(standing: Standing) -> Wording {
  number = standing.number else panic("a waiting order has a number")
  var part = about_left_out()
  part.text.add(" You still have number {number} for {standing.team}, for now.")
  part
}

// The text names the team, since an organizer may have changed it.
fn about_standing(standing: Standing, still_needed: Int) -> Wording {
  if standing.status is :not_ordered {
    return Wording {
      subject: "Your order has been canceled",
      text: "Your order has been canceled, so no jersey will be printed for you. You can order again.",
    }
  }

  team = standing.team
  number = standing.number else return Wording {
    subject: "Your jersey is held",
    text: "Your three numbers for {team} are taken, so your jersey is held. {advice_when_held(still_needed)}",
  }

  if not standing.pickup_note.is_blank() {
    Wording {
      subject: "Your jersey is ready",
      text: "Your number {number} jersey for {team} is ready. {standing.pickup_note}",
    }
  } else if standing.status is :printed {
    Wording {
      subject: "Number {number} is yours",
      text: "Your jersey for {team} has been sent to print, with number {number}.",
    }
  } else {
    Wording {
      subject: "Your number is now {number}",
      text: "Your number for {team} is now {number}. It's final once it's sent to print.",
    }
  }
}

fn about_balance(balance: Balance) -> Wording {
  left: Text = if balance.credit > 0 {
    "you have {pesos(balance.credit)} credit"
  } else {
    "{pesos(balance.due)} is due"
  }

  Wording {
    subject: "You've paid {pesos(balance.paid)}",
    text: "Your payments have changed. You've now paid {pesos(balance.paid)} in all, and {left}.",
  }
}
