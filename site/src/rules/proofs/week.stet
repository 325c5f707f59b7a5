// The steps behind a week's claims, which are too slow to prove for all of its letters at once.
part of week

proof fn lists_once(week: Week, letter: Letter, holder: Holder) {
  spec copies = week.letters_in(holder).count(other => other == letter)
  claim copies == (if week.places.get(letter)?.holder() == holder { 1 } else { 0 })

  is_in_table_once(letter)
}

pub proof fn is_in_table_once(letter: Letter) {
  claim Letter.all.count(other => other == letter) == 1
}

// Whatever is due aboard on the next leg is aboard already, or has been written for that leg.
proof fn falls_due(week: Week, letter: Letter) {
  require not week.is_over()
  claim is_due(letter, week.leg + 1, week.deliveries, week.legacy)
    == (week.places.has(letter)
      or (letter.leg == week.leg + 1
        and is_written(letter, mail_after(week.deliveries, week.legacy))))

  spec first_leg_on_friday = leg_count - legs_a_day
  if week.leg < last_leg {
    prove every delivery in week.deliveries {
      if delivery.letter.is_from_finch() and delivery.outcome() == :stranger_answered {
        delivery.leg < first_leg_on_friday
      }
    } by {
      courts_in_wendmouth(delivery)
    }
  }
}

// So no stranger answers Mr. Finch between Thursday night and Friday's last bag.
pub proof fn courts_in_wendmouth(delivery: Delivery) {
  claim if delivery.letter.is_from_finch() and delivery.outcome() == :stranger_answered {
    delivery.reader.station == :wendmouth
  }
}
