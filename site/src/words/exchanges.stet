// The postcards of each story. The stranger writes first, and then the two take turns.
import ../rules/stories { Story }

pub table exchange(story: Story) -> List<Literal> {
  :quiet_room      => [
    "I cannot think who told you, for I had only just thought of it myself. It was my husband's room. Nothing in it ticks. I should warn you that the garden hums.",
    "I find that I wrote to quite another widow, and I hope you will not tell her how glad I am. On what note does it hum? I have a tuning fork, and could come on Saturday.",
    "The vicar says B flat. Do come. There is a clock on the landing that stopped six years ago, and you are not to touch it until I ask. I think that I may ask by spring.",
  ]
  :brothers        => [
    "Went round. Forgave him. He said what for. I said he knew. He said he forgave me first. It came to blows, and then to tea.",
    "Samuel, that letter was for Josiah. You were the one who was supposed to be sorry. However, I am eighty-four and shall take what I can get. What was the quarrel about?",
    "We have gone into it and think it was a ladder. Neither of us has the ladder. Josiah says you borrowed it. We are coming to York together.",
  ]
  :colleague       => [
    "The bone is as long as me and has a paddle on the end. There are forty more behind it in the quarry. My work is much interrupted by bedtime. Yours, W. Tapp.",
    "My dear Tapp, you have a plesiosaur! I too am sent to bed, by my doctor. You must dine with us at the Geological Society. Do you take port?",
    "I take milk. Mother says I must tell you that I am nine. I shall understand if you would rather have somebody else's plesiosaur.",
    "My dear Tapp, I am seventy-nine, and have never before had a colleague who answered by return. It will be Plesiosaurus tappae. I am bringing two shovels.",
  ]
  :wrong_umbrella  => [
    "I have lost a green umbrella, but I am five feet tall, so I suppose you mean my sister. It can NOT wait, Mr. Finch. She keeps your letters in the atlas. What is it that you mean to ask?",
    "Dear Miss Edith, I have never been so mortified, or so glad to hear of an atlas. I have made two hundred and six drafts. They all turn into the weather.",
    "Do as I tell my pupils. Begin at the hard part, and keep going if you make a mistake. Four sentences, and no weather. Post it on Friday, or I shall ask her myself.",
  ]
  :cloth           => [
    "I am very sorry about Father. He is ninety-four and was a bosun. We had not thought of a cloth, but tried it last night, and he went off to sleep at once.",
    "I am gratified, though I think it morbid to call him Father. He should also have a cuttlefish to gnaw, and a small mirror with a bell.",
    "He did not care for the cuttlefish, but is delighted with the mirror. He says it is the first sensible company he has had in years. He sends a message, which I have left out.",
  ]
  :fleet           => [
    "I am not your mother, but no man should face the North Sea in one sock. Four pair follow. I took it up during a siege. If you tell a soul I shall have you shot.",
    "Dear Sir, they are the best heels I ever saw. I told nobody but the stokehold. There are sixty of us, mostly size nine. The lads ask may they call you Mother anyway.",
    "Have not had sixty men depending on me since 1885, and had forgotten how well I sleep on it. Have moved my chair to the front window, wool and all. Carry on. Mother (Col., retd.)",
  ]
  :sermons         => [
    "I had not known that it was spoken of as far off as Bath. Still, a gift is a gift. I am sending my sermon on the measurements of the Ark. Do not read it near a candle.",
    "Eleven hours! I got no further than the second cubit. But I woke up wondering where they kept the woodpeckers, and now I must know.",
    "Madam, in thirty-one years you are the first person to ask me a question. I have always had a theory about the woodpeckers. May I write on Tuesdays?",
  ]
  :navigation      => [
    "I need a boy, and am glad you have given up sums. We use navigation. If the ferry makes 5 knots and the tide 2 against her, how far has she gone in 4 hours?",
    "Dear Captain, 12 miles. That was easy. Please send harder navigation. I did some under the desk in arithmetic and was not caught.",
    "Twenty more follow, with long navigation and vulgar navigation. Report aboard in August. Bring your godmother.",
    "Dear Captain, something awful has happened. I have come top in sums. I do not know how. Please say I can still come.",
  ]
  :head            => [
    "I knew it would come out. It was the scythe, ma'am. He was lying by the porch with his feet on a little dog, same as always. I have been keeping the head in my shed.",
    "I do not know what you mean by a little dog. Gerald told me that he was at a conference. How long has he been lying there, and is there anybody with him?",
    "Since 1412, ma'am, next to a Lady Maud. I have stuck it back on with mortar.",
    "It appears that yours is made of alabaster. I have let Gerald back into the house. He confessed to so much in the meantime that I enclose five shillings for your trouble.",
  ]
  :royal_visit     => [
    "When I wrote to the Palace about our prize day I never dared to hope! The infants are learning to curtsey, and we have stopped up every draught. How does she take her sugar?",
    "Off the end of a matchstick. Do not be alarmed if the attendants lick her. Should she try to leave, most of our customers clip one wing.",
    "I now understand that you sell bees. It was too late to stop the band, so Mrs. Loam carried the box up the red carpet while we sang. It is agreed to be the best prize day we have had.",
  ]
  :elephant        => [
    "I don't know how you got it out from under the ice, but you are right. I sat up all night. It is half the length, the Duke lives, and the elephant is now a conger eel.",
    "Madam, I was writing to a colonel. But I have been a publisher's reader for twenty years, and have never before wanted to know what happens. What does the eel do?",
    "It swallows the will. I have sent the whole thing, and you had better read it with the window open. Nobody has ever asked me what happens.",
    "I missed my stop twice. We shall print two thousand, and the office cat will not leave chapter nine. I am coming down on Sunday to eat whelks and hear about the next one.",
  ]
  :fourpence       => [
    "Fourpence. Two fares, regatta night. You told me to keep rowing until you had asked her something, and I went round that harbour eleven times.",
    "I am sending the fourpence, Captain, with my apologies. I had very nearly got to it. I have always thought that twelve would have done it.",
    "Keep your fourpence. She crosses with me every regatta night, on her own, and asks to go the long way. Write on Friday, man, and I will row the twelfth for nothing.",
  ]
  :heaviest        => [
    "How kind of you to ask! He is thirty-one pounds and twenty-four inches round, and has mostly milk and crusts. We call him Arthur.",
    "Many growers name them. Milk is new to us. Is he striped at all? We advise turning him weekly and bedding him in manure. Would you part with him for seed?",
    "I WOULD NOT. Mr. Bunce is coming to Reading with the big rolling pin.",
    "Madam, we deeply regret it, and are sending a silver spoon. The catalogue had gone to press. We have already had four hundred orders for Bunce's Giant Arthur.",
  ]
  :second_opinion  => [
    "I cannot find Herbert in my books, but I cannot read my books. It should be pink. Shake him well, halve the dose, and tell me exactly what you put in it.",
    "You have got very grand, Gwen. I put in what you wrote, and currants. Now I have made it pink and given it an hour in a hot oven. Herbert is up, and has had three slices.",
    "I am not Gwen, and it seems that I have been treating a cake. But it is my first complete cure this year. Please send the prescription. I mean to try it on the vicar.",
  ]
  :gentleman_moved => [
    "Signore, I keep them all. Forty people look at my camera. You are a blur, because you turned to look at the tall lady. But she is perfectly sharp, for she was looking at you already.",
    "I have had the print under the signal lamp all night, and have delayed a goods train. Was she really? For the whole of the exposure?",
    "Nine seconds, and she did not blink. I have an opening for a wedding group in December. Write to her today, and this time keep still.",
  ]
  :millstone       => [
    "I have dreaded this since June. The millstone got away from me at the top of the lane. I followed it to the pond and prayed that it had met nobody. Are you much flatter?",
    "Sir, I was complaining of a bicycle. Do you mean that the thing which went by just afterward, where I had been sitting until she knocked me into the ditch, was a millstone?",
    "Half a ton. It seems that Miss Dora saved your life, sir. I have sent her a sack of flour. If I were you I should say no more about the hat.",
  ]
  // Any of these may be begun by the last bag, so none looks forward to Christmas Day.
  :forty_souls     => [
    "Send them all. It does not matter how low they have lain. I shall meet the train, and have asked the parish for beds and warm clothing. Are they Church or Chapel?",
    "Mostly Dover, and a few lemon. Never been asked about clothing. I should not warm them until you want them. Some people take the heads off first, but you know your own business.",
    "I met the train with the choir. There was a silence, and then Mr. Mudd went for a frying pan. It got about that there was supper in church, and I counted ninety-one souls besides yours. There is a precedent, with loaves.",
  ]
  :gladstone       => [
    "Who told you? He is in my wardrobe and his name is Gladstone. There is NO price. If you send a man, I should tell you that I have dug a pit.",
    "Madam, I have been forty years in poultry, and have never been introduced to any. I find that it puts one off. What is he like?",
    "He is horrid. He bites everybody and has eaten my Sunday hat. I do not see that that is a reason. I am often horrid myself.",
    "No more do I. I have sent your mother a ham, and a certificate that he is unfit for the table. There is one in my yard with a look of Disraeli. I have not been able to sell him since your card. What do they like to do?",
  ]
  :back_half       => [
    "Can come. Have been at that end thirty years. Does he kick?",
    "Only in the second act, dear boy. You will find him most sympathetic at the front, where he is a Mr. Dibble. Simply bend over and hold on. There are no lines.",
    "Went. Took the nails. Was put inside. Dark, warm, nobody talks to you. Then a noise like rain, which Dibble says was for us. Would like to hear it again.",
    "The Mercury calls your stillness shattering, and Dibble has never felt so supported. Saturdays are yours for as long as you want them. He asks only that you stop looking at his feet.",
  ]
  :bertha          => [
    "That is Bertha. She is forty years old and nine feet round the mouth, and I have had charge of her since she came. Most people write to complain. Nobody has ever wept in a good way.",
    "I am used to contraltos. Can she come to the cathedral? I have written her eleven bars, as the Voice of the Deep, and she may wear what she likes.",
    "She is a foghorn, sir, and bolted to the rock. I should have said. But if you brought the others here, I would polish her.",
    "Two hundred voices on your breakwater, and you brought her in on the very beat! I am told that we also saved a collier. No work of mine has ever been of use before. Next, a concerto.",
  ]
  :still_angel     => [
    "One who keeps still! I want her at the school, behind the manger, for our Twelfth Night tableau. Does she need to be met? Will she take a glass of milk?",
    "She will need four men and a plank. Milk would stain. Most customers leave her out in all weathers, and go over her once a year with a wire brush.",
    "I had written to the Cruelty people before the crate came. However, she has attended a rehearsal, and is the best pupil I ever had. I have moved her to the top of the class. It was that or the cellar, as the floor is going.",
  ]
  :tin_patient     => [
    "I am often asked, but I cannot take them back once they have been used. The squeaking is probably teeth. Is he being properly winded?",
    "I wind him every day. Then he runs under the dresser and falls over. Father trod on him and a bit came off, but we have kept it in a jug.",
    "I have driven sixty miles through the snow to attend a clockwork mouse. I have set the tail. It seems that I left nothing at your house last year, but your mother would like me to call in May.",
    "Thank you for mending him. When you come in May, please make it a rabbit.",
  ]
  :fourteenth      => [
    "You may, sir, and thank you for the notice. The ground is hard, so I should be glad to know which one. Failing that, send the height of the tallest.",
    "I meant to write to a cousin, and only wanted somebody to make fourteen. But my wife says that yours is the first sensible answer she has had. Will you come and dine? Leave the spade.",
    "I have been to four hundred ham teas, but never was asked while they were all still there. I have a black suit. I shall try not to look at anybody lengthways.",
    "You are next to my aunt, who is ninety, and has a great many questions. My wife has never been so easy in her mind. You had better consider yourself asked every year.",
  ]
  :nightshirt      => [
    "It is only Mr. Pike's nightshirt. He has been gone nine years, but the line looks wrong without it. In a frost it stands up by itself, and I dare say I do stop and tell it the news.",
    "Madam, I was after a miller. In thirty years I have found eleven cats, a drainpipe and a curate, and yours is the first that I should call genuine. Does it ever answer?",
    "No more than he did. You may come and sit up with us, if you wrap up. I have told it about you, and it did not seem to mind. Bring your collars.",
  ]
}

// The postcards of a story that the week's last bag begins. By then Mr. Finch's last letter may
// have been the weather, or a proposal that has or hasn't arrived, so they have to suit all three.
pub table exchange_after_last_post(story: Story) -> List<Literal> {
  :wrong_umbrella  => [
    "I have lost a green umbrella, but I am five feet tall, so I suppose you mean my sister. This is dated Monday, Mr. Finch, so it HAS waited. Did you know that she keeps your letters in the atlas?",
    "Dear Miss Edith, I have never been so mortified, or so glad to hear of an atlas. My last letter of the week was in the box before yours came, and cannot be altered now. Which country am I filed under?",
    "The Pacific. Nowhere else had room. As I tell my pupils, when the piece is over there is nothing to do but take your hands off the keys and sit up straight. I have always thought that you would do.",
  ]
  :fourpence       => [
    "Fourpence, and I had given it up. Two fares, regatta night. You told me to keep rowing until you had asked her something, and I went round that harbour eleven times.",
    "The last bag of the week has gone, Captain, so I must owe it to you a little longer. I had very nearly got to it that night. I have always thought that twelve would have done it.",
    "Keep your fourpence. She has crossed with me every regatta night since, on her own, and we go the long way. This week's tide is out, and there is no rowing it back. I only thought you should know.",
  ]
  :gentleman_moved => [
    "Signore, I keep them all. Forty people look at my camera, and one blur looks at the tall lady. That is you. But she is perfectly sharp, for she was looking at you already.",
    "I have the print under the signal lamp. The last train of the week has gone, so there is nothing for me to delay. Was she really? For the whole of the exposure?",
    "Nine seconds, and she did not blink. Now the shutter has closed on this week also, and what is on the plate is on the plate. Keep the print. It is the best that anybody ever spoiled.",
  ]
  else             => exchange(story)
}
