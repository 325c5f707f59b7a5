// What Mr. Noakes, the guard, has to say on each leg. He's both the tutorial and the tempter.
import ../rules/legacy { Errand }
import ../rules/timetable { Leg }
import ../rules/week { Week }

pub fn advice(week: Week) -> Literal {
  legacy = week.legacy else return october_advice(week.leg, week.is_finch_encouraged())
  christmas_advice(week.leg, legacy.errand, week.is_errand_done())
}

table october_advice(leg: Leg, is_finch_encouraged: Bool) -> Literal {
  0  | _     => "The directory says who's a widow, and the window says who's near the mill. Choose her house and bag it. When the rack's empty, fling."
  1  | _     => "The last clerk used to hold them up to the lamp, then look in his notes for who'd like them better. Shocking. Everyone wept when he left."
  2  | _     => "That's from Finch the signalman. Nineteen years he's been not proposing. If her sister ever got hold of one, she'd soon sort him out."
  3  | _     => "“Mother”, if you please. Look at the postmark, and then see who has family there. It'll be in your notes."
  4  | _     => "Rules say deliver as addressed. I only mention that the doctor isn't the one who puts me to sleep."
  5  | _     => "Three Miss Wards on this line. Mind, a wrong one only answers if it might be her business. Otherwise it's passed on or sent back."
  6  | _     => "No village on this one. You can look ahead to any of them by its name on the line, up top."
  7  | _     => "That's the Colonel's memoirs turned down again. He's not the only author on this line, by the smell of my kippers."
  8  | false => "Finch again, about the regatta. She'll answer politely and there it'll end. Now, the man who rowed them might be less polite."
  8  | true  => "Finch again, and the writing's steadier already. I wonder who else remembers that regatta."
  9  | _     => "Some letters are no use to anybody but their owner. Others, well. I couldn't possibly advise."
  10 | _     => "Two ladies have people in Cardiff, but only one lives where it says."
  11 | false => "One more from Finch. If nobody gives him a push today, Friday's will be about the weather. Who'd have kept an old photograph?"
  11 | true  => "Finch gave us a green light this morning with a flourish. Something's coming on Friday, you mark my words."
  12 | _     => "Last run of the week. Whatever's in the van tonight goes to the Dead Letter Office."
  13 | _     => "That's a shilling in there, and it's somebody's birthday. I'd get this one right."
  _  | false => "Thin one from Finch. Ah well. There's always next October."
  _  | true  => "He's put that stamp on straight. This is the one, clerk. For once in your life, deliver it as addressed."
}

table christmas_advice(leg: Leg, errand: Errand, is_done: Bool) -> Literal {
  0  | :licence               | _     => "Welcome back. That's Finch's marriage licence, and no licence, no wedding. As for the widow, try further down the line."
  0  | :dead_letter           | _     => "Look what's back from the Dead Letter Office. I'm still not speaking to you, but if I were, I'd mention Wendmouth."
  0  | :leap_year             | _     => "That's the tall Miss Ward's writing. She's had the almanac out, and it's leap year. As for the widow, try further down the line."
  1  | _                      | _     => "At Christmas they come aboard anyhow, so look at all three villages. If we've passed the door, bag it, and it goes tomorrow."
  2  | _                      | _     => "There's three yellow doors, and only one has a Mrs. behind it. Your October notes still hold, by the way. Nobody here changes."
  3  | _                      | _     => "Two cornets on this line, worse luck. But if it's the back of a horse he wants, I know a man who's never anywhere else."
  4  | _                      | _     => "Half the valley's on skates. And if that's the note I think it is, it never came out of a piano."
  5  | _                      | _     => "Snow's up to the axles, and the driver's doing a sausage on the shovel. A good time to read your notes."
  6  | _                      | _     => "An angel that keeps still. She's for the churchyard, of course. I only say that the school would give a lot for one."
  7  | _                      | _     => "We've two Father Christmases, and they don't speak. Mind, there's somebody else who calls at night with a bag."
  8  | _                      | _     => "“My cousin.” See the postmark, and think back to October. Pity. There's a man by the church who's never once been asked."
  9  | _                      | false => "Christmas Eve, and a certain letter has been aboard since Monday. I'm not looking at you. I'm looking at the stove."
  9  | _                      | true  => "Christmas Eve, and Finch has hung mistletoe on the signal. The driver doesn't know whether to stop."
  10 | _                      | _     => "Whatever you're saving for a better door, I'd stop saving. There's only tomorrow, and then it's next year."
  11 | _                      | _     => "Two whistlers, and both behind us, so the morning's bag is your last chance. And they say it's not only the mill that's haunted."
  12 | :licence or :leap_year | false => "Merry Christmas. It's the last bag for Nether Sallow, and Finch is at his window. If you've anything for him, it's now."
  12 | _                      | _     => "Merry Christmas. It's the last call at every station, so go through the whole rack before you fling."
  13 | _                      | _     => "Mrs. Noakes sent a mince pie, addressed to “The deserving one, The Van”. I've used my judgment."
  _  | _                      | true  => "Last bag. Whatever else you've done this week, the one that mattered got to the right door. Have a chestnut."
  _  | :dead_letter           | false => "Last bag, and she's at her gate in the snow. That's twice you've had it now, clerk. Don't make me say it."
  _  | _                      | false => "Last bag. Finch is two stations back, and his letter's still here. I'd rather not discuss it."
}
