// What Mr. Noakes, the guard, has to say on each leg. He's both the tutorial and the tempter.
import ../rules/timetable { Leg }

pub table advice(leg: Leg, is_finch_encouraged: Bool) -> Literal {
  0  | _     => "The directory says who's a widow, and the window says who's near the mill. Choose her house and bag it. When the rack's empty, fling."
  1  | _     => "The last clerk used to hold them up to the lamp, then look in his notes for who'd like them better. Shocking. Everyone wept when he left."
  2  | _     => "That's from Finch the signalman. Nineteen years he's been not proposing. If her sister ever got hold of one, she'd soon sort him out."
  3  | _     => "“Mother”, if you please. Look at the postmark, and then see who has family there. It'll be in your notes."
  4  | _     => "Rules say deliver as addressed. I only mention that the doctor isn't the one who puts me to sleep."
  5  | _     => "Three Miss Wards on this line. Mind, a wrong one only answers if it might be her business. Otherwise it's passed on or sent back."
  6  | _     => "No village on this one. You can look ahead to any of them by its name on the line, up top."
  7  | _     => "That's the Colonel's memoirs turned down again. He's not the only author on this line, by the smell of my kippers."
  8  | false => "Finch again, about the regatta. She'll answer politely and there it'll end. Now, the man who rowed them might be less polite."
  8  | true  => "Finch again, and the writing's steadier already. I wonder who else remembers that regatta."
  9  | _     => "Some letters are no use to anybody but their owner. Others, well. I couldn't possibly advise."
  10 | _     => "Two ladies have people in Cardiff, but only one lives where it says."
  11 | false => "One more from Finch. If nobody gives him a push today, Friday's will be about the weather. Who'd have kept an old photograph?"
  11 | true  => "Finch gave us a green light this morning with a flourish. Something's coming on Friday, you mark my words."
  12 | _     => "Last run of the week. Whatever's in the van tonight goes to the Dead Letter Office."
  13 | _     => "That's a shilling in there, and it's somebody's birthday. I'd get this one right."
  _  | false => "Thin one from Finch. Ah well. There's always next October."
  _  | true  => "He's put that stamp on straight. This is the one, clerk. For once in your life, deliver it as addressed."
}
