// What each letter says, and what its intended recipient writes back.
import ../rules/letters { Letter }

pub type Hand = copperplate | scrawl | capitals | typed

pub data Sender { name: Literal, hand: Hand }

pub table sender(letter: Letter) -> Sender {
  :room or :homesick     => Sender { name: "Mr. Edwin Moss", hand: :copperplate }
  :apology or :ladder    => Sender { name: "Aunt Tabitha", hand: :scrawl }
  :bone or :lecture      => Sender { name: "Prof. Ingleby", hand: :scrawl }
  :complaint             => Sender { name: "Lady Purefoy", hand: :copperplate }
  :socks or :tea_cosy    => Sender { name: "Stoker Alfie", hand: :capitals }
  :gate                  => Sender { name: "Mr. Hobday", hand: :typed }
  :insomnia or :woodworm => Sender { name: "Mrs. Wakeling", hand: :scrawl }
  :runaway or :prize     => Sender { name: "Percy", hand: :capitals }
  :likeness              => Sender { name: "Mrs. Pomfret", hand: :copperplate }
  :queen                 => Sender { name: "Mr. Chamberlain", hand: :typed }
  :rejection or :reprint => Sender { name: "Miss Quill", hand: :typed }
  :bats                  => Sender { name: "The Archdeacon", hand: :copperplate }
  :vacancy               => Sender { name: "Old Tom Bevan", hand: :capitals }
  :catalogue             => Sender { name: "Mr. Budd", hand: :typed }
  :mixture               => Sender { name: "Mrs. Myfanwy Rees", hand: :scrawl }
  :hat                   => Sender { name: "Mr. Lovibond", hand: :copperplate }
  :birthday              => Sender { name: "Granny Tapp", hand: :scrawl }
  :licence               => Sender { name: "The Bishop's Registrar", hand: :typed }
  :leap_year             => Sender { name: "Miss Constance Ward", hand: :copperplate }
  :soles                 => Sender { name: "Skipper Grice", hand: :capitals }
  :poulterer             => Sender { name: "Mr. Gammidge", hand: :typed }
  :pudding               => Sender { name: "Miss Amory", hand: :copperplate }
  :pantomime             => Sender { name: "Mr. Montague Vane", hand: :scrawl }
  :oratorio              => Sender { name: "Sir Hubert Thrale", hand: :scrawl }
  :angel                 => Sender { name: "Mr. Chisholm", hand: :typed }
  :wrong_present         => Sender { name: "Mabel, aged 6", hand: :capitals }
  :invitation            => Sender { name: "Mr. Desmond Tighe", hand: :copperplate }
  :slide                 => Sender { name: "Inspector Grimble", hand: :typed }
  :apparition            => Sender { name: "Mr. Lucian Prewitt", hand: :copperplate }
  :tides                 => Sender { name: "Mr. Pica, printer", hand: :typed }
  :pheasants             => Sender { name: "Sir Giles Hartop", hand: :scrawl }
  :umbrella or :overdue or :regatta or :weather or :proposal or :dead_letter => mr_finch
}

const mr_finch = Sender { name: "Mr. Albert Finch", hand: :copperplate }

pub table message(letter: Letter) -> Literal {
  :room                     => "I am told you have a room. I have mended clocks for forty years, and should like to lodge somewhere that does not tick."
  :apology                  => "Eleven years is long enough. Your brother is sorry, and too proud to say so. Go round and forgive him, and do not mention me."
  :bone                     => "I hear that you have dug up a bone of remarkable size. Pray send measurements. Tell nobody at Cambridge."
  :umbrella                 => "I believe I have your umbrella. There is also something I have been meaning to ask you, but it can wait."
  :complaint                => "The language that came from your window on Sunday turned my companion grey. I do not care how old he is. He must be covered with a cloth."
  :socks                    => "Am well. Ship is cold. Have one sock left and take turns with it. If anybody at home is knitting I would not say no."
  :gate                     => "The gate that you made for me opens the wrong way. I have been in my garden since Thursday. Kindly advise."
  :insomnia                 => "They say that you can send anybody to sleep inside ten minutes. I have not closed my eyes since Easter. Can it be done by post?"
  :runaway                  => "I have given up sums and am going to sea. Please find me a ship. I am eight but look nine. Do not tell anyone."
  :likeness                 => "You have cut off my husband's head. I daresay you thought the family would not notice. What do you propose to do about it?"
  :queen                    => "In reply to your request, the Queen will arrive by rail with twelve attendants. Keep her out of draughts and offer her a little sugar."
  :rejection                => "We have read your manuscript. It is too long, everybody dies, and no reader will believe the elephant."
  :bats                     => "The bats in your belfry were there before the Reformation, and the Bishop regards them as parishioners."
  :overdue                  => "There is something that I should have settled with you on the night of the 1889 regatta. I dread to think what is owing by now."
  :vacancy                  => "The Wendmouth signal box falls vacant at Christmas, with a cottage. Married men only. I say no more, Albert."
  :catalogue                => "We hear that you have raised the heaviest in the county. Kindly send weight, girth and what you feed it on, for our spring catalogue."
  :mixture                  => "I made up your mixture exactly as written. Herbert took one spoonful and has been lying down ever since. Was it meant to be grey?"
  :regatta                  => "You may recall a photograph that was taken at the regatta. I spoiled it by moving. I have often wondered whether it was kept."
  :hat                      => "In June you came down Mill Lane at great speed, and something went over my hat. I was wearing it at the time. I await your remarks."
  :birthday                 => "Many happy returns for Sunday. Here is a shilling. It is for ribbons, and not for another shovel."
  :weather                  => "I have something most particular to say, and can put it off no longer. It is this. Has it not been mild for October?"
  :proposal or :dead_letter => "I have had your umbrella for nineteen years, because I could not bear to be without a reason to write. Will you marry me? You may have it back either way."
  :licence                  => "Herewith your licence for a wedding on Boxing Day. The vicar must have it in his hand. We note that you sent for the form in 1889."
  :leap_year                => "I have looked it up, and 1908 is a leap year, with ten days left to run. You are nineteen years overdue, and I decline to renew. Will you be my husband?"
  :soles                    => "Hear you are short of souls. Can let you have forty by the next train. They have been on the bottom and are a bit flat, but none is past saving."
  :poulterer                => "I am informed that you have a goose of twenty pounds on the premises. Name your price, and I shall send a man with a basket."
  :pudding                  => "We bought a pudding of you last year, and have broken two knives and a chisel on it. We should like to try again. Is there a knack?"
  :pantomime                => "They tell me that no man living knows more about the hind legs of a horse. Ours have given way, and we are sold out until February. Come at once!"
  :oratorio                 => "One foggy night I heard a long, low note from your direction, and I wept. I must have it for my oratorio. Who is the artist?"
  :angel                    => "Your angel is ready. She stands four feet high, points upward, and can be relied on to keep perfectly still. Where do you want her?"
  :wrong_present            => "Last year you came in the night with a big bag. What you left is not what I asked for. He only squeaks. Please will you change him?"
  :invitation               => "We shall be thirteen at dinner on New Year's Eve, and my wife is certain that one of us will be carried off. May we count on you?"
  :slide                    => "The Board learns that there is a slide in your playground, forty feet long. Kindly send the name of the child responsible."
  :apparition               => "A white figure has been seen on your premises after dark. I have waited all my life to meet one. May I come and sit up for it?"
  :tides                    => "Your tide tables for 1909 are printed. Owing to an error, they have left out high water in March. Could this be arranged at your end?"
  :pheasants                => "Every year I send you pheasants for saving my life. I now learn from a London man that there was nothing the matter with me. Well?"
  :homesick                 => "I am at my sister's for the holiday. She has eleven clocks, and I keep listening for B flat. Is it presuming in a lodger to be homesick?"
  :ladder                   => "It was good to see you and Josiah on one sofa, Samuel. I went up to the attic for the holly, and it struck me halfway whose ladder I was on. You had better fetch it."
  :lecture                  => "Our plesiosaur goes before the Society in January, and you are to speak first. I have moved the meeting to four o'clock, and ordered milk for ninety."
  :tea_cosy                 => "Dear Mother, all the stokehold has warm feet. The lads have learned how, and made you a tea cosy. It began as a sock. We took a row each."
  :woodworm                 => "I now lie awake on Mondays, waiting for Tuesday. You have quite convinced me about the woodpeckers. But what did Noah do about the woodworm?"
  :prize                    => "Dear Captain, they have given me the arithmetic prize. I looked inside and it is ALL navigation. Did you know about this?"
  :reprint                  => "The eel has sold out, and a bishop has preached against it. We are printing five thousand more. I cannot eat or work. What happens next?"
}

pub table proper_reply(letter: Letter) -> Literal {
  :room          => "The room is full of other people's sheets until further notice. Also the mangle ticks."
  :apology       => "If Samuel is sorry, he knows where the mill is. It is the thing with the sails."
  :bone          => "It was a cow."
  :umbrella      => "Thank you, Mr. Finch. You mentioned the umbrella last October, and the eighteen before. If it can wait, then I suppose so can I."
  :complaint     => "Madam, he has been covered with a cloth. He says it through the cloth."
  :socks         => "You went off with six pair. Look under your hammock. Your loving Mother."
  :gate          => "Pull."
  :insomnia      => "No cheese after six, and open a window. That will be half a guinea."
  :runaway       => "No, Percy. I have told your mother. Practise your scales."
  :likeness      => "Signora, he stood up. I have the head on the next plate, with another family, and can send it for sixpence."
  :queen         => "The hive is aired and ready. I hope she has a better temper than the last one you sold me."
  :rejection     => "Madam, these are memoirs. Everybody did die. The elephant was mentioned in dispatches."
  :bats          => "In that case I am pleased to report that attendance has risen to three hundred and six."
  :overdue       => "I have been through the ledger twice, Mr. Finch, and you have no books out. If it was something else, you had better say what."
  :vacancy       => "Thank you, Tom. I have the matter in hand. I have had it in hand for some time."
  :catalogue     => "Sixty-one pounds. What I feed a marrow is between me and the horse."
  :mixture       => "Myfanwy, that was the back of the recipe. That side is for cleaning the range."
  :regatta       => "I recall it perfectly, Mr. Finch. You had just said, “Miss Ward, I wonder,” and then you wondered."
  :hat           => "I rang my bell twice. You will write out fifty times, “I must not sketch in the road.”"
  :birthday      => "Dear Granny, thank you for the shilling. I have not bought a shovel. It is called a mattock."
  :weather       => "Yes, Mr. Finch. It has been very mild. It has been mild for nineteen years."
  :proposal      => "Yes. I had the answer ready in 1889, and have kept it aired. Come on Sunday, Albert, and bring the umbrella. It looks like rain."
  :dead_letter   => "Yes. This is postmarked October, and it is the first time that the delay has not been yours. Come directly, Albert, and bring the umbrella. It will do for snow."
  :licence       => "It says that I may. Nobody has ever put that in writing before. I have been practising “I will” for Saturday, and have got it down to under a minute."
  :leap_year     => "Yes. Oh, yes. I was just about to ask you. I have set every signal in the valley to green, and must now go and explain it to the railway."
  :soles         => "It is spelt S-O-L-E, and your last lot were past saving by Doncaster. Send thirty, and more ice."
  :poulterer     => "Nine shillings, and he has been reared on honey. Send a larger man than last year."
  :pudding       => "That is the one from the window, dear. It is plaster. We wondered where it had got to."
  :pantomime     => "Signore, I am retired. Eleven years I was the hind legs, and never saw one face. Why do you think I took up portraits?"
  :oratorio      => "That was my piano, going down the stairs. It is not accepting engagements."
  :angel         => "Third row, on Alderman Gurney. Pointing upward is what the family ordered. I only dig."
  :wrong_present => "A drop of oil behind the ears, miss, and he will be as quiet as any other clockwork mouse. No exchanges. F. Christmas (Capt.)"
  :invitation    => "Desmond, I was once one of thirteen on a hill, and we should have been glad of dinner. Will come. Do not put me next to the Dean."
  :slide         => "It is forty-four feet, and you should have measured. No child could have made it. The secret is to use warm water."
  :apparition    => "That is me. It is flour. If they mentioned an unearthly noise as well, it is “Good King Wenceslas”."
  :tides         => "I have put it to the sea, and it cannot see its way. Print them again."
  :pheasants     => "There is nothing the matter with you because of the exercise you get in shooting them. Continue the treatment."
  :homesick      => "The bees are asleep, so since November the humming has been me. Come home, Mr. Moss. I said spring, but I have dusted the clock on the landing, and I find that I am asking."
  :ladder        => "Told Josiah. If we had it back we should have to settle whose it is. Keep it. Both coming for New Year. Same sofa."
  :lecture       => "I will speak if I may stand on something. I have just found another neck. Either there are two of them or we have been VERY wrong. Is it not lovely?"
  :tea_cosy      => "Cosy received. Tension deplorable. Have worn it to church. All sixty will report here on their next leave, for heels. Something in my eye, so will close. Mother."
  :woodworm      => "Madam, that is what the woodpeckers were FOR. I have waited thirty-one years to say it. There is more, and it will not go on a card. Is there a train to Bath on Tuesdays?"
  :prize         => "I have suspected it for some time. Tell nobody, or they will all want to come. A man with a prize cannot be ship's boy, so in August you are Mate. The parrot has been told."
  :reprint       => "The eel had a sister. That is all you get until you come for your whelks. I wrapped a cod in the first chapter by mistake, and the customer has been back twice for more cod."
}
