// Whole games, word for word. The player's lines begin with "> ".
import ./game { Game }

fn check_transcript(transcript: Str) {
  var game = Game(1), played = List<Text>()
  for line in transcript.lines() {
    said = line.strip_prefix("> ") else continue
    played.push(line)
    played += game.respond(said)
  }

  expect played.join("\n") == transcript
}

test "a stray word beside the verb doesn't hide a contradiction" {
  check_transcript("""
      > My horse weighs 3 tons.
        ~ They tried to weigh your horse on the stockyard's new scale,
        ~ And the needle came down by the Oregon Trail.
      #1 You say your horse weighs 3 tons.
      Hauling that much around is tiring work.
      #2 I say your horse's siesta takes 1 minute for every 10 pounds of your horse's weight.
      So your horse's siesta must take 10 hours!
      > My horse only weighs 2 tons.
      Yodel-ay-ee-WHOA! Those figures don't agree.
        Yodel-ay!   #1 You say your horse weighs 3 tons.
      So your horse must weigh 3 tons!
        But-ee-hoo! #3 You say your horse weighs 2 tons.
      Which part was stretched? Say 1 or 3.
      > 3
      Out goes #3. It happens to the best of us.
      Told straight, your horse weighs 3 tons.
      > My horse is only 3 feet tall.
        ~ I looked up at your horse from down on the flat,
        ~ Leaned back a mite farther, and off came my hat.
      #4 You say your horse is 3 feet tall.
      Think how far breakfast has to travel.
      #5 I say your horse's breakfast takes 1 minute for every 2 feet of your horse's height.
      So your horse's breakfast must take 1 1/2 minutes!
      > My horse can also run 30 mph.
        ~ I raced against your horse from here to Cheyenne,
        ~ And my shadow gave up and went home again.
      #6 You say your horse goes 30 miles an hour.
      That explains all the dust around here.
      #7 I say your horse's dust cloud is 10 feet tall for every mile an hour of your horse's speed.
      So your horse's dust cloud must be 300 feet tall!
      > tale
      #1 You say your horse weighs 3 tons.
      #2 I say your horse's siesta takes 1 minute for every 10 pounds of your horse's weight.
      #4 You say your horse is 3 feet tall.
      #5 I say your horse's breakfast takes 1 minute for every 2 feet of your horse's height.
      #6 You say your horse goes 30 miles an hour.
      #7 I say your horse's dust cloud is 10 feet tall for every mile an hour of your horse's speed.
      """)
}

test "a still is a thing, and stacked barns are barns" {
  check_transcript("""
      > My still really is as tall as three barns stacked on top of each other.
        ~ I looked up at your still from down on the flat,
        ~ Leaned back a mite farther, and off came my hat.
      #1 You say your still is as tall as 3 barns.
      I've measured one of those myself.
      #2 I say a barn is 30 feet tall.
      So your still must be 90 feet tall!
      I pity whoever has to paint that.
      #3 I say your still's paint job takes 1 hour for every 3 feet of your still's height.
      So your still's paint job must take 1 1/4 days!
      > My still is as tall as two barns piled up too.
      Yodel-ay-ee-WHOA! Those figures don't agree.
        Yodel-ay!   #1 You say your still is as tall as 3 barns.
      So your still must be as tall as 3 barns!
        But-ee-hoo! #4 You say your still is as tall as 2 barns.
      Which part was stretched? Say 1 or 4.
      """)
}

test "trimmings and a bare \"mine\" are no part of a name" {
  check_transcript("""
      > My horse is as tall as three barns, partner!
      Just the boast, partner. Leave off the trimmings.
      > Listen, my horse weighs 3 tons.
      Just the boast, partner. Leave off the trimmings.
      > I have a horse that weighs 3 tons.
      Just the boast, partner. Leave off the trimmings.
      > My dog is twice as tall as mine.
      Who's that? Give me a name first.
      > tale
      Not one boast stands. The night is young.
      > Well, I reckon my horse weighs 3 tons, 1,000 pounds.
        ~ They tried to weigh your horse on the stockyard's new scale,
        ~ And the needle came down by the Oregon Trail.
      #1 You say your horse weighs 3 1/2 tons.
      Hauling that much around is tiring work.
      #2 I say your horse's siesta takes 1 minute for every 10 pounds of your horse's weight.
      So your horse's siesta must take 11 2/3 hours!
      """)
}

test "a denial isn't a boast" {
  check_transcript("""
      > My horse doesn't weigh 3 tons.
      My ears missed that. Try one boast, like "my mule weighs as much as six cows".
      > My horse cannot run as fast as a train.
      My ears missed that. Try one boast, like "my mule weighs as much as six cows".
      > tale
      Not one boast stands. The night is young.
      """)
}

test "\"very\" and \"too\" are no figures" {
  check_transcript("""
      > My horse doesn't weigh 3 tons.
      My ears missed that. Try one boast, like "my mule weighs as much as six cows".
      > My horse cannot run as fast as a train.
      My ears missed that. Try one boast, like "my mule weighs as much as six cows".
      > My horse is very tall.
      I only deal in exact figures. Put a number on it.
      > My horse is really tall.
      I only deal in exact figures. Put a number on it.
      > My mule weighs too much.
      I only deal in exact figures. Put a number on it.
      > tale
      Not one boast stands. The night is young.
      > My horse is a mile high.
        ~ I looked up at your horse from down on the flat,
        ~ Leaned back a mite farther, and off came my hat.
      #1 You say your horse is 1 mile tall.
      Think how far breakfast has to travel.
      #2 I say your horse's breakfast takes 1 minute for every 2 feet of your horse's height.
      So your horse's breakfast must take 44 hours!
      """)
}

test "a dozen and a half is 18" {
  check_transcript("""
      > A cow weighs 1,000 pounds.
        ~ They tried to weigh a cow on the stockyard's new scale,
        ~ And the needle came down by the Oregon Trail.
      #1 You say a cow weighs 1,000 pounds.
      Hauling that much around is tiring work.
      #2 I say a cow's siesta takes 1 minute for every 10 pounds of a cow's weight.
      So a cow's siesta must take 1 2/3 hours!
      > My mule weighs 9 tons.
        ~ They rested your mule on the plain for a spell,
        ~ And that's how the county came into a well.
      #3 You say your mule weighs 9 tons.
      So your mule must weigh as much as 18 cows!
      Hauling that much around is tiring work.
      #4 I say your mule's siesta takes 1 minute for every 10 pounds of your mule's weight.
      So your mule's siesta must take 1 1/4 days!
      > My mule weighs as much as a dozen and a half cows.
        ~ We ferried your mule on the Rio one day,
        ~ And the river got up and moved out of the way.
      #5 You say your mule weighs as much as 18 cows.
      That squares exactly with #3 and #1. An honest liar!
      Keep that out of the creek.
      #6 I say your mule's splash is 1 foot tall for every 20 pounds of your mule's weight.
      So your mule's splash must be 900 feet tall!
      """)
}

test "a half is half a million after a million, but not half a hundred" {
  check_transcript("""
      > My ox weighs two million and a half pounds.
        ~ They tried to weigh your ox on the stockyard's new scale,
        ~ And the needle came down by the Oregon Trail.
      #1 You say your ox weighs 2,500,000 pounds.
      Hauling that much around is tiring work.
      #2 I say your ox's siesta takes 1 minute for every 10 pounds of your ox's weight.
      So your ox's siesta must take 4,166 2/3 hours!
      > My ox weighs a hundred and a half pounds.
      Yodel-ay-ee-WHOA! Those figures don't agree.
        Yodel-ay!   #1 You say your ox weighs 2,500,000 pounds.
      So your ox must weigh 1,250 tons!
        But-ee-hoo! #3 You say your ox weighs 100 1/2 pounds.
      Which part was stretched? Say 1 or 3.
      """)
}

test "a thousand pound bull is one bull, and a 100 foot pine isn't guessed at" {
  check_transcript("""
      > My mule weighs as much as a thousand pound bull.
        ~ They tried to weigh your mule on the stockyard's new scale,
        ~ And the needle came down by the Oregon Trail.
      #1 You say your mule weighs as much as a thousand pound bull.
      Not bad, for someone with no antlers.
      #2 I say my granddaddy weighs 6 times as much as your mule.
      So my granddaddy must weigh 6 times as much as a thousand pound bull!
      > My horse is as tall as a 100 foot pine.
        ~ I looked up at your horse from down on the flat,
        ~ Leaned back a mite farther, and off came my hat.
      #3 You say your horse is as tall as a 100 foot pine.
      You call that a tall one?
      #4 I say my aunt Hester is 5 times as tall as your horse.
      So my aunt Hester must be 5 times as tall as a 100 foot pine!
      > How much does my mule weigh in pounds?
      I can't work that out yet. Tell me more about your mule's weight.
      """)
}

test "a thing's weight is no height, and its height is its own" {
  check_transcript("""
      > My dog is as tall as my horse's weight.
      Which measure? I know "is as tall as", "weighs", "is as fast as" and "takes".
      > My horse's height weighs 3 tons.
      Which measure? I know "is as tall as", "weighs", "is as fast as" and "takes".
      > My horse is 90 feet tall.
        ~ I looked up at your horse from down on the flat,
        ~ Leaned back a mite farther, and off came my hat.
      #1 You say your horse is 90 feet tall.
      Think how far breakfast has to travel.
      #2 I say your horse's breakfast takes 1 minute for every 2 feet of your horse's height.
      So your horse's breakfast must take 45 minutes!
      > My dog is twice as tall as my horse's height.
        ~ There's snow up on your dog the whole of July,
        ~ And a line of tired eagles that couldn't get by.
      #3 You say your dog is twice as tall as your horse.
      So your dog must be 180 feet tall!
      Think how far breakfast has to travel.
      #4 I say your dog's breakfast takes 1 minute for every 2 feet of your dog's height.
      So your dog's breakfast must take 1 1/2 hours!
      > My dog is as fast as the speed of light.
        ~ I raced against your dog from here to Cheyenne,
        ~ And my shadow gave up and went home again.
      #5 You say your dog goes as fast as light.
      Not bad, for someone with no antlers.
      #6 I say my granddaddy goes 6 times as fast as your dog.
      So my granddaddy must go 6 times as fast as light!
      """)
}

test "two men's hats aren't yodeled as one" {
  check_transcript("""
      > Bill is 6 feet tall.
        ~ I looked up at Bill from down on the flat,
        ~ Leaned back a mite farther, and off came my hat.
      #1 You say Bill is 6 feet tall.
      I pity whoever has to paint that.
      #2 I say Bill's paint job takes 1 hour for every 3 feet of Bill's height.
      So Bill's paint job must take 2 hours!
      > The top of his hat is 7 feet high.
      Who's that? Give me a name first.
      > Sam is 20 feet tall.
        ~ There's snow up on Sam the whole of July,
        ~ And a line of tired eagles that couldn't get by.
      #3 You say Sam is 20 feet tall.
      So Sam must be 3 1/3 times as tall as Bill!
      I pity whoever has to paint that.
      #4 I say Sam's paint job takes 1 hour for every 3 feet of Sam's height.
      So Sam's paint job must take 6 2/3 hours!
      > The top of his hat is 22 feet high.
      Who's that? Give me a name first.
      > My dog is as tall as the top of it.
      Who's that? Give me a name first.
      > How tall is the top of his hat?
      Who's that? Give me a name first.
      > The height of his hat is 2 feet.
        ~ I climbed up on Sam's hat one late afternoon,
        ~ And got both my antlers hung up on the moon.
      #5 You say Sam's hat is 2 feet tall.
      So Sam must be 10 times as tall as Sam's hat!
      I pity whoever has to paint that.
      #6 I say Sam's hat's paint job takes 1 hour for every 3 feet of Sam's hat's height.
      So Sam's hat's paint job must take 40 minutes!
      """)
}

test "his saddle is the horse's, and not the mule's" {
  check_transcript("""
      > My mule weighs 3 tons.
        ~ They tried to weigh your mule on the stockyard's new scale,
        ~ And the needle came down by the Oregon Trail.
      #1 You say your mule weighs 3 tons.
      Hauling that much around is tiring work.
      #2 I say your mule's siesta takes 1 minute for every 10 pounds of your mule's weight.
      So your mule's siesta must take 10 hours!
      > My horse weighs ten times as much as his saddle.
        ~ They rested your horse on the plain for a spell,
        ~ And that's how the county came into a well.
      #3 You say your horse weighs 10 times as much as your horse's saddle.
      Not bad, for someone with no antlers.
      #4 I say my granddaddy weighs 6 times as much as your horse.
      So my granddaddy must weigh 60 times as much as your horse's saddle!
      > His saddle weighs 40 pounds.
        ~ We ferried your horse's saddle on the Rio one day,
        ~ And the river got up and moved out of the way.
      #5 You say your horse's saddle weighs 40 pounds.
      So your mule must weigh 150 times as much as your horse's saddle!
      So your horse must weigh 400 pounds!
      > My horse weighs 1,000 pounds.
      Yodel-ay-ee-WHOA! Those figures don't agree.
        Yodel-ay!   #3 You say your horse weighs 10 times as much as your horse's saddle.
        Odel-ee!    #5 You say your horse's saddle weighs 40 pounds.
      So your horse must weigh 400 pounds!
        But-ee-hoo! #6 You say your horse weighs 1,000 pounds.
      Which part was stretched? Say 3, 5 or 6.
      """)
}

test "\"his\" is the last boast's subject where it can't be this one's" {
  check_transcript("""
      > Sam is 6 feet tall.
        ~ I looked up at Sam from down on the flat,
        ~ Leaned back a mite farther, and off came my hat.
      #1 You say Sam is 6 feet tall.
      I pity whoever has to paint that.
      #2 I say Sam's paint job takes 1 hour for every 3 feet of Sam's height.
      So Sam's paint job must take 2 hours!
      > His hat is twice as tall as his boots.
        ~ There's snow up on Sam's hat the whole of July,
        ~ And a line of tired eagles that couldn't get by.
      #3 You say Sam's hat is twice as tall as Sam's boots.
      Not bad, for someone with no antlers.
      #4 I say my granddaddy is 6 times as tall as Sam's hat.
      So my granddaddy must be 12 times as tall as Sam's boots!
      > Sam weighs 200 pounds.
        ~ They tried to weigh Sam on the stockyard's new scale,
        ~ And the needle came down by the Oregon Trail.
      #5 You say Sam weighs 200 pounds.
      Keep that out of the creek.
      #6 I say Sam's splash is 1 foot tall for every 20 pounds of Sam's weight.
      So Sam's splash must be 10 feet tall!
      > I am twice as tall as his hat.
        ~ I climbed up on you one late afternoon,
        ~ And got both my antlers hung up on the moon.
      #7 You say you are twice as tall as Sam's hat.
      So you must be 4 times as tall as Sam's boots!
      > Sam runs 10 mph.
        ~ I raced against Sam from here to Cheyenne,
        ~ And my shadow gave up and went home again.
      #8 You say Sam goes 10 miles an hour.
      That explains all the dust around here.
      #9 I say Sam's dust cloud is 10 feet tall for every mile an hour of Sam's speed.
      So Sam's dust cloud must be 100 feet tall!
      > My dog is twice his height.
        ~ I looked up at your dog from down on the flat,
        ~ Leaned back a mite farther, and off came my hat.
      #10 You say your dog is twice as tall as Sam.
      So your dog must be 12 feet tall!
      Think how far breakfast has to travel.
      #11 I say your dog's breakfast takes 1 minute for every 2 feet of your dog's height.
      So your dog's breakfast must take 6 minutes!
      > My cat is half as tall as him.
        ~ I hunted for your cat till the summer was over,
        ~ And never once thought to look under the clover.
      #12 You say your cat is half as tall as your dog.
      So your cat must be as tall as Sam!
      So your cat must be 6 feet tall!
      """)
}

test "his own hat is his hat" {
  check_transcript("""
      > Bill is twice as tall as his own hat.
        ~ I looked up at Bill from down on the flat,
        ~ Leaned back a mite farther, and off came my hat.
      #1 You say Bill is twice as tall as Bill's hat.
      Not bad, for someone with no antlers.
      #2 I say my granddaddy is 6 times as tall as Bill.
      So my granddaddy must be 12 times as tall as Bill's hat!
      > Bill's belt is a third as tall as his hat.
        ~ I hunted for Bill's belt till the summer was over,
        ~ And never once thought to look under the clover.
      #3 You say Bill's belt is 1/3 as tall as Bill's hat.
      So Bill must be 6 times as tall as Bill's belt!
      > How tall is Bill next to Bill's belt?
      By my figures, Bill is 6 times as tall as Bill's belt.
      > My cat climbs her tree in 2 minutes.
        ~ I raced against your cat from here to Cheyenne,
        ~ And my shadow gave up and went home again.
      #4 You say your cat covers the height of your cat's tree in 2 minutes.
      Not bad, for someone with no antlers.
      #5 I say my aunt Hester goes 4 times as fast as your cat.
      So my aunt Hester must cover 4 times the height of your cat's tree in 2 minutes!
      """)
}

test "a full stop after a title, an initial or a unit is let be" {
  check_transcript("""
      > Well! Mr. Smith is as tall as a 6 ft. pine.
        ~ I looked up at Mr Smith from down on the flat,
        ~ Leaned back a mite farther, and off came my hat.
      #1 You say Mr Smith is as tall as a 6 ft pine.
      Not bad, for someone with no antlers.
      #2 I say my granddaddy is 6 times as tall as Mr Smith.
      So my granddaddy must be 6 times as tall as a 6 ft pine!
      > John B. Stetson is twice as tall as U.S. Grant.
        ~ There's snow up on John B Stetson the whole of July,
        ~ And a line of tired eagles that couldn't get by.
      #3 You say John B Stetson is twice as tall as U.S Grant.
      You call that a tall one?
      #4 I say my aunt Hester is 5 times as tall as John B Stetson.
      So my aunt Hester must be 10 times as tall as U.S Grant!
      > Mt. Hood is as tall as... three barns!
        ~ I climbed up on Mt Hood one late afternoon,
        ~ And got both my antlers hung up on the moon.
      #5 You say Mt Hood is as tall as 3 barns.
      I've measured one of those myself.
      #6 I say a barn is 30 feet tall.
      So Mt Hood must be 90 feet tall!
      I pity whoever has to paint that.
      #7 I say Mt Hood's paint job takes 1 hour for every 3 feet of Mt Hood's height.
      So Mt Hood's paint job must take 1 1/4 days!
      """)
}

test "neither a second sentence nor \"up to\" is recorded" {
  check_transcript("""
      > My horse is as tall as three barns. Honest!
      Just the boast, partner. Leave off the trimmings.
      > Honest! My horse weighs 3 tons.
      Just the boast, partner. Leave off the trimmings.
      > My horse is as tall as three barns; honest.
      Just the boast, partner. Leave off the trimmings.
      > My horse runs up to 60 miles an hour.
      I only deal in exact figures. Put a number on it.
      > My horse weighs up to three tons.
      I only deal in exact figures. Put a number on it.
      > tale
      Not one boast stands. The night is young.
      """)
}

test "a speed can be asked for as it was boasted" {
  check_transcript("""
      > Al runs 2 miles a minute.
        ~ I raced against Al from here to Cheyenne,
        ~ And my shadow gave up and went home again.
      #1 You say Al goes 120 miles an hour.
      That explains all the dust around here.
      #2 I say Al's dust cloud is 10 feet tall for every mile an hour of Al's speed.
      So Al's dust cloud must be 1,200 feet tall!
      > How fast is Al in miles a minute?
      By my figures, Al goes 2 miles a minute.
      > why
        #1 You say Al goes 120 miles an hour.
      So Al must go 2 miles a minute!
      > How fast is Al in meters per second?
      By my figures, Al goes 53.6448 meters a second.
      > How fast is Al in miles a second?
      By my figures, Al goes 1/30 of a mile a second.
      > How fast is Al in yards per hour?
      By my figures, Al goes 211,200 yards an hour.
      > How fast is Al?
      By my figures, Al goes 120 miles an hour.
      """)
}

test "any pair of units is a speed's, but a counted time isn't" {
  check_transcript("""
      > My snail goes 12 inches a day.
        ~ I raced against your snail from here to Cheyenne,
        ~ And my shadow gave up and went home again.
      #1 You say your snail goes 12 inches a day.
      That explains all the dust around here.
      #2 I say your snail's dust cloud is 10 feet tall for every mile an hour of your snail's speed.
      So your snail's dust cloud must be 1/1,056 of an inch tall!
      > How fast is my snail in feet a day?
      By my figures, your snail goes 1 foot a day.
      > How fast is my snail in inches an hour?
      By my figures, your snail goes 1/2 of an inch an hour.
      > How tall is my snail in miles a minute?
      Miles a minute measure speed, partner, and you were talking height.
      > How fast is Al in miles a minute?
      I can't work that out yet. Tell me more about Al's speed.
      > How fast is my snail in miles every 2 hours?
      My ears missed that. Try one boast, like "my mule weighs as much as six cows".
      """)
}

test "a limit is topped, yodeled and explained" {
  check_transcript("""
      > My horse is taller than three barns.
        ~ I looked up at your horse from down on the flat,
        ~ Leaned back a mite farther, and off came my hat.
      #1 You say your horse is taller than 3 barns.
      I've measured one of those myself.
      #2 I say a barn is 30 feet tall.
      So your horse must be more than 90 feet tall!
      Think how far breakfast has to travel.
      #3 I say your horse's breakfast takes 1 minute for every 2 feet of your horse's height.
      So your horse's breakfast must take more than 45 minutes!
      > His breakfast takes 45 minutes.
      Yodel-ay-ee-WHOA! Those figures don't agree.
        Yodel-ay!   #3 I say your horse's breakfast takes 1 minute for every 2 feet of your horse's height.
        Odel-ee!    #1 You say your horse is taller than 3 barns.
        Ay-ee-oo!   #2 I say a barn is 30 feet tall.
      So your horse's breakfast must take more than 45 minutes!
        But-ee-hoo! #4 You say your horse's breakfast takes 45 minutes.
      Which part was stretched? Say 3, 1, 2 or 4.
      > 4
      Out goes #4. It happens to the best of us.
      Told straight, your horse's breakfast takes more than 45 minutes.
      > How tall is my horse in yards?
      By my figures, your horse is more than 30 yards tall.
      > why
        #1 You say your horse is taller than 3 barns.
        #2 I say a barn is 30 feet tall.
      So your horse must be more than 30 yards tall!
      """)
}

test "a yodel takes a shortest chain, though a longer one is tighter" {
  check_transcript("""
      > My cat climbs more than three barns a minute.
        ~ I raced against your cat from here to Cheyenne,
        ~ And my shadow gave up and went home again.
      #1 You say your cat covers more than the height of 3 barns in 1 minute.
      I've measured one of those myself.
      #2 I say a barn is 30 feet tall.
      So your cat must go more than 1 1/2 feet a second!
      That explains all the dust around here.
      #3 I say your cat's dust cloud is 10 feet tall for every mile an hour of your cat's speed.
      So your cat's dust cloud must be more than 10 5/22 feet tall!
      > My cat goes faster than 1 foot a second.
        ~ I hollered at your cat to hold up and wait,
        ~ But my howdy got there about three Sundays late.
      #4 You say your cat goes more than 1 foot a second.
      That squares exactly with #1 and #2. An honest liar!
      Going is easy. It's the stopping that's hard.
      #5 I say your cat's skid takes 3 seconds for every mile an hour of your cat's speed.
      So your cat's skid must take more than 3 3/44 seconds!
      > My cat's dust cloud is 10 feet tall.
      Yodel-ay-ee-WHOA! Those figures don't agree.
        Yodel-ay!   #3 I say your cat's dust cloud is 10 feet tall for every mile an hour of your cat's speed.
        Odel-ee!    #1 You say your cat covers more than the height of 3 barns in 1 minute.
        Ay-ee-oo!   #2 I say a barn is 30 feet tall.
      So your cat's dust cloud must be more than 10 5/22 feet tall!
        But-ee-hoo! #6 You say your cat's dust cloud is 10 feet tall.
      Which part was stretched? Say 3, 1, 2 or 6.
      > 6
      Out goes #6. It happens to the best of us.
      Told straight, your cat's dust cloud is more than 10 5/22 feet tall.
      > My cat's dust cloud is 5 feet tall.
      Yodel-ay-ee-WHOA! Those figures don't agree.
        Yodel-ay!   #3 I say your cat's dust cloud is 10 feet tall for every mile an hour of your cat's speed.
        Odel-ee!    #4 You say your cat goes more than 1 foot a second.
      So your cat's dust cloud must be more than 6 9/11 feet tall!
        But-ee-hoo! #7 You say your cat's dust cloud is 5 feet tall.
      Which part was stretched? Say 3, 4 or 7.
      > 4
      Out goes #4. It happens to the best of us.
      Yodel-ay-ee-WHOA! Those figures don't agree.
        Yodel-ay!   #3 I say your cat's dust cloud is 10 feet tall for every mile an hour of your cat's speed.
        Odel-ee!    #1 You say your cat covers more than the height of 3 barns in 1 minute.
        Ay-ee-oo!   #2 I say a barn is 30 feet tall.
      So your cat's dust cloud must be more than 10 5/22 feet tall!
        But-ee-hoo! #7 You say your cat's dust cloud is 5 feet tall.
      Which part was stretched? Say 3, 1, 2 or 7.
      > 7
      Out goes #7. It happens to the best of us.
      Told straight, your cat's dust cloud is more than 10 5/22 feet tall.
      """)
}

test "a limit in units stops a guess, and can be blamed" {
  check_transcript("""
      > My dog is under 10 feet tall.
        ~ I hunted for your dog till the summer was over,
        ~ And never once thought to look under the clover.
      #1 You say your dog is less than 10 feet tall.
      Think how far breakfast has to travel.
      #2 I say your dog's breakfast takes 1 minute for every 2 feet of your dog's height.
      So your dog's breakfast must take less than 5 minutes!
      > My cat is as tall as a barn.
        ~ There's snow up on your cat the whole of July,
        ~ And a line of tired eagles that couldn't get by.
      #3 You say your cat is as tall as a barn.
      Not bad, for someone with no antlers.
      #4 I say my granddaddy is 6 times as tall as your cat.
      So my granddaddy must be as tall as 6 barns!
      > My dog is much taller than my cat.
        ~ I climbed up on your dog one late afternoon,
        ~ And got both my antlers hung up on the moon.
      #5 You say your dog is taller than your cat.
      So your cat must be less than 10 feet tall!
      Think how far breakfast has to travel.
      #6 I say your cat's breakfast takes 1 minute for every 2 feet of your cat's height.
      So your cat's breakfast must take less than 5 minutes!
      > A barn is 30 feet tall.
      Yodel-ay-ee-WHOA! Those figures don't agree.
        Yodel-ay!   #3 You say your cat is as tall as a barn.
        Odel-ee!    #5 You say your dog is taller than your cat.
        Ay-ee-oo!   #1 You say your dog is less than 10 feet tall.
      So a barn must be less than 10 feet tall!
        But-ee-hoo! #7 You say a barn is 30 feet tall.
      Which part was stretched? Say 3, 5, 1 or 7.
      > 1
      Out goes #1. It happens to the best of us.
      Told straight, your dog is more than 30 feet tall.
        ~ I looked up at a barn from down on the flat,
        ~ Leaned back a mite farther, and off came my hat.
      #7 You say a barn is 30 feet tall.
      So your cat must be 30 feet tall!
      I pity whoever has to paint that.
      #8 I say a barn's paint job takes 1 hour for every 3 feet of a barn's height.
      So a barn's paint job must take 10 hours!
      """)
}

test "limits are chained, and asked about in a dispute" {
  check_transcript("""
      > My mule weighs more than my ox does.
        ~ They tried to weigh your mule on the stockyard's new scale,
        ~ And the needle came down by the Oregon Trail.
      #1 You say your mule weighs more than your ox.
      Not bad, for someone with no antlers.
      #2 I say my granddaddy weighs 6 times as much as your mule.
      So my granddaddy must weigh more than 6 times as much as your ox!
      > My ox weighs at least twice as much as my hog.
        ~ They rested your ox on the plain for a spell,
        ~ And that's how the county came into a well.
      #3 You say your ox weighs at least twice as much as your hog.
      So your mule must weigh more than twice as much as your hog!
      > My hog is heavier than my mule.
      Yodel-ay-ee-WHOA! Those figures don't agree.
        Yodel-ay!   #3 You say your ox weighs at least twice as much as your hog.
        Odel-ee!    #1 You say your mule weighs more than your ox.
      So your hog must weigh less than half as much as your mule!
        But-ee-hoo! #4 You say your hog weighs more than your mule.
      Which part was stretched? Say 3, 1 or 4.
      > Does my mule weigh more than my hog?
      Yes.
      By my figures, your mule weighs more than twice as much as your hog.
      > 4
      Out goes #4. It happens to the best of us.
      Told straight, your hog weighs less than half as much as your mule.
      > tale
      #1 You say your mule weighs more than your ox.
      #2 I say my granddaddy weighs 6 times as much as your mule.
      #3 You say your ox weighs at least twice as much as your hog.
      """)
}

test "\"at least\" allows its own figure, and \"under\" doesn't" {
  check_transcript("""
      > My horse is at least 30 feet tall.
        ~ I looked up at your horse from down on the flat,
        ~ Leaned back a mite farther, and off came my hat.
      #1 You say your horse is at least 30 feet tall.
      Think how far breakfast has to travel.
      #2 I say your horse's breakfast takes 1 minute for every 2 feet of your horse's height.
      So your horse's breakfast must take at least 15 minutes!
      > Is my horse 30 feet tall?
      Could be.
      By my figures, your horse is at least 30 feet tall.
      > My horse is under 40 feet tall.
        ~ I hunted for your horse till the summer was over,
        ~ And never once thought to look under the clover.
      #3 You say your horse is less than 40 feet tall.
      It takes a heavy hat to stay on in that wind.
      #4 I say your horse's Sunday hat weighs 3 ounces for every foot of your horse's height.
      So your horse's Sunday hat must weigh less than 7 1/2 pounds!
      > How tall is my horse?
      By my figures, your horse is at least 30 feet tall.
      By my figures, your horse is less than 40 feet tall.
      > Is my horse 40 feet tall?
      No.
      By my figures, your horse is at least 30 feet tall.
      By my figures, your horse is less than 40 feet tall.
      > Is my horse at least 10 yards tall?
      Yes.
      By my figures, your horse is at least 30 feet tall.
      By my figures, your horse is less than 40 feet tall.
      > why
        #1 You say your horse is at least 30 feet tall.
      So your horse must be at least 30 feet tall!
        #3 You say your horse is less than 40 feet tall.
      So your horse must be less than 40 feet tall!
      > forget 1
      Out goes #1. It happens to the best of us.
      > Is my horse at least 10 yards tall?
      Could be.
      By my figures, your horse is less than 40 feet tall.
      """)
}

test "at least twice as slow is at most half as fast" {
  check_transcript("""
      > My pony runs 30 miles an hour.
        ~ I raced against your pony from here to Cheyenne,
        ~ And my shadow gave up and went home again.
      #1 You say your pony goes 30 miles an hour.
      That explains all the dust around here.
      #2 I say your pony's dust cloud is 10 feet tall for every mile an hour of your pony's speed.
      So your pony's dust cloud must be 300 feet tall!
      > I am at least twice as slow as my pony is.
        ~ I waited for you where the wagon roads cross,
        ~ And my whole northern side has grown over with moss.
      #3 You say you go at most half as fast as your pony.
      So you must go at most 15 miles an hour!
      That explains all the dust around here.
      #4 I say your dust cloud is 10 feet tall for every mile an hour of your speed.
      So your dust cloud must be at most 150 feet tall!
      > Am I faster than my pony?
      No.
      By my figures, you go at most half as fast as your pony.
      > My pony is no faster than I am.
      Yodel-ay-ee-WHOA! Those figures don't agree.
        Yodel-ay!   #3 You say you go at most half as fast as your pony.
      So your pony must go at least twice as fast as you!
        But-ee-hoo! #5 You say your pony goes at most as fast as you.
      Which part was stretched? Say 3 or 5.
      > 5
      Out goes #5. It happens to the best of us.
      Told straight, your pony goes at least twice as fast as you.
      """)
}

test "a time may be shorter or longer" {
  check_transcript("""
      > My nap is shorter than a winter.
        ~ I saved up for your nap and I got a front seat,
        ~ Then I blinked, and they swept me back out in the street.
      #1 You say your nap takes less time than a winter.
      I've measured one of those myself.
      #2 I say a winter takes 90 days.
      So your nap must take less than 90 days!
      Nobody sits through that without coffee.
      #3 I say your nap's coffee ration weighs 1 ounce for every 5 minutes of your nap's time.
      So your nap's coffee ration must weigh less than 1,620 pounds!
      > My supper lasts longer than my nap does.
        ~ At the start of your supper I let one acorn fall,
        ~ By the end I had shade, and some firewood and all.
      #4 You say your supper takes longer than your nap.
      Not bad, for someone with no antlers.
      #5 I say my granddaddy's yawn takes 6 times as long as your supper.
      So my granddaddy's yawn must take more than 6 times as long as your nap!
      > Is my supper longer than a winter?
      Could be.
      > How long does my supper take?
      By my figures, your supper takes longer than your nap.
      > How long does my supper take in days?
      I can't work that out yet. Tell me more about your supper's time.
      """)
}

test "a limit is refused where an exact boast would be" {
  check_transcript("""
      > My horse is 30 feet tall.
        ~ I looked up at your horse from down on the flat,
        ~ Leaned back a mite farther, and off came my hat.
      #1 You say your horse is 30 feet tall.
      Think how far breakfast has to travel.
      #2 I say your horse's breakfast takes 1 minute for every 2 feet of your horse's height.
      So your horse's breakfast must take 15 minutes!
      > My cat is as tall as half of it.
        ~ I hunted for your cat till the summer was over,
        ~ And never once thought to look under the clover.
      #3 You say your cat is half as tall as your horse.
      So your cat must be 15 feet tall!
      Think how far breakfast has to travel.
      #4 I say your cat's breakfast takes 1 minute for every 2 feet of your cat's height.
      So your cat's breakfast must take 7 1/2 minutes!
      > My horse is 3 feet taller than a barn.
      By how many times? Say it like "three times taller than a barn".
      > My horse is bigger than a barn.
      Which measure? I know "is as tall as", "weighs", "is as fast as" and "takes".
      > My horse is taller than 3 tons.
      Tons measure weight, partner, and you were talking height.
      > My horse weighs more than 0 tons.
      Everything out here measures more than nothing. Give me a figure above zero.
      > Is my cat shorter than my horse?
      Yes.
      By my figures, your cat is half as tall as your horse.
      > My horse is at least as tall as my horse.
      Everything matches itself. That's no boast.
      > My horse is shorter than my horse.
      Yodel-ay-ee-WHOA! Those figures don't agree.
      So your horse must be as tall as your horse!
        But-ee-hoo! #5 You say your horse is shorter than your horse.
      Which part was stretched? Say 5.
      """)
}

test "a weight in kilograms or grams is a decimal, and one in tons isn't" {
  check_transcript("""
      > My mule weighs 3 tons.
        ~ They tried to weigh your mule on the stockyard's new scale,
        ~ And the needle came down by the Oregon Trail.
      #1 You say your mule weighs 3 tons.
      Hauling that much around is tiring work.
      #2 I say your mule's siesta takes 1 minute for every 10 pounds of your mule's weight.
      So your mule's siesta must take 10 hours!
      > How much does my mule weigh in kilograms?
      By my figures, your mule weighs 2,721.55422 kilograms.
      > why
        #1 You say your mule weighs 3 tons.
      So your mule must weigh 2,721.55422 kilograms!
      > How much does my mule weigh in grams?
      By my figures, your mule weighs 2,721,554.22 grams.
      > My flea weighs 1 pound.
        ~ They rested your flea on the plain for a spell,
        ~ And that's how the county came into a well.
      #3 You say your flea weighs 1 pound.
      So your mule must weigh 6,000 times as much as your flea!
      Hauling that much around is tiring work.
      #4 I say your flea's siesta takes 1 minute for every 10 pounds of your flea's weight.
      So your flea's siesta must take 6 seconds!
      > How much does my flea weigh in kilograms?
      By my figures, your flea weighs 0.45359237 kilograms.
      > How much does my flea weigh in tons?
      By my figures, your flea weighs 1/2,000 of a ton.
      """)
}

test "a metric height is a decimal, and a whole one has no point" {
  check_transcript("""
      > My horse is 90 feet tall.
        ~ I looked up at your horse from down on the flat,
        ~ Leaned back a mite farther, and off came my hat.
      #1 You say your horse is 90 feet tall.
      Think how far breakfast has to travel.
      #2 I say your horse's breakfast takes 1 minute for every 2 feet of your horse's height.
      So your horse's breakfast must take 45 minutes!
      > How tall is my horse in meters?
      By my figures, your horse is 27.432 meters tall.
      > How tall is my horse in centimeters?
      By my figures, your horse is 2,743.2 centimeters tall.
      > How tall is my horse in kilometers?
      By my figures, your horse is 0.027432 kilometers tall.
      > How tall is my horse in miles?
      By my figures, your horse is 3/176 of a mile tall.
      > My dog is 1 meter tall.
        ~ There's snow up on your dog the whole of July,
        ~ And a line of tired eagles that couldn't get by.
      #3 You say your dog is 1 meter tall.
      So your horse must be 27 54/125 times as tall as your dog!
      Think how far breakfast has to travel.
      #4 I say your dog's breakfast takes 1 minute for every 2 feet of your dog's height.
      So your dog's breakfast must take 1 244/381 minutes!
      > My cat is 2.0 meters tall.
        ~ I climbed up on your cat one late afternoon,
        ~ And got both my antlers hung up on the moon.
      #5 You say your cat is 2 meters tall.
      So your cat must be twice as tall as your dog!
      Think how far breakfast has to travel.
      #6 I say your cat's breakfast takes 1 minute for every 2 feet of your cat's height.
      So your cat's breakfast must take 3 107/381 minutes!
      """)
}

test "a speed over a metric distance is a decimal" {
  check_transcript("""
      > My cat goes 1 1/2 feet a second.
        ~ I raced against your cat from here to Cheyenne,
        ~ And my shadow gave up and went home again.
      #1 You say your cat goes 1 1/2 feet a second.
      That explains all the dust around here.
      #2 I say your cat's dust cloud is 10 feet tall for every mile an hour of your cat's speed.
      So your cat's dust cloud must be 10 5/22 feet tall!
      > How fast is my cat in meters a second?
      By my figures, your cat goes 0.4572 meters a second.
      > How fast is my cat in kilometers an hour?
      By my figures, your cat goes 1.64592 kilometers an hour.
      > How fast is my cat in centimeters a minute?
      By my figures, your cat goes 2,743.2 centimeters a minute.
      > How fast is my cat in yards a second?
      By my figures, your cat goes 1/2 of a yard a second.
      """)
}

test "a decimal is yodeled, told straight and recited, and a multiple keeps its fraction" {
  check_transcript("""
      > My hat is two and a half meters tall.
        ~ I looked up at your hat from down on the flat,
        ~ Leaned back a mite farther, and off came my hat.
      #1 You say your hat is 2.5 meters tall.
      I pity whoever has to paint that.
      #2 I say your hat's paint job takes 1 hour for every 3 feet of your hat's height.
      So your hat's paint job must take 2 839/1,143 hours!
      > My boot is half as tall as my hat.
        ~ I hunted for your boot till the summer was over,
        ~ And never once thought to look under the clover.
      #3 You say your boot is half as tall as your hat.
      So your boot must be 1.25 meters tall!
      I pity whoever has to paint that.
      #4 I say your boot's paint job takes 1 hour for every 3 feet of your boot's height.
      So your boot's paint job must take 1 839/2,286 hours!
      > My boot is 3/4 of a meter tall.
      Yodel-ay-ee-WHOA! Those figures don't agree.
        Yodel-ay!   #3 You say your boot is half as tall as your hat.
        Odel-ee!    #1 You say your hat is 2.5 meters tall.
      So your boot must be 1.25 meters tall!
        But-ee-hoo! #5 You say your boot is 0.75 meters tall.
      Which part was stretched? Say 3, 1 or 5.
      > new
      Out goes #5. It happens to the best of us.
      Told straight, your boot is 1.25 meters tall.
      > How tall is my hat next to my boot?
      By my figures, your hat is twice as tall as your boot.
      > My rope is 2.5 times as tall as my hat.
        ~ I climbed up on your rope one late afternoon,
        ~ And got both my antlers hung up on the moon.
      #6 You say your rope is 2 1/2 times as tall as your hat.
      So your rope must be 5 times as tall as your boot!
      So your rope must be 6.25 meters tall!
      > tale
      #1 You say your hat is 2.5 meters tall.
      #2 I say your hat's paint job takes 1 hour for every 3 feet of your hat's height.
      #3 You say your boot is half as tall as your hat.
      #4 I say your boot's paint job takes 1 hour for every 3 feet of your boot's height.
      #6 You say your rope is 2 1/2 times as tall as your hat.
      """)
}

test "a metric limit is a decimal" {
  check_transcript("""
      > My calf weighs more than 100 pounds.
        ~ They tried to weigh your calf on the stockyard's new scale,
        ~ And the needle came down by the Oregon Trail.
      #1 You say your calf weighs more than 100 pounds.
      Hauling that much around is tiring work.
      #2 I say your calf's siesta takes 1 minute for every 10 pounds of your calf's weight.
      So your calf's siesta must take more than 10 minutes!
      > My calf weighs at most 120 pounds.
        ~ Tie a string around your calf, and a rock, if you please,
        ~ For I feel in my whiskers the start of a sneeze.
      #3 You say your calf weighs at most 120 pounds.
      Keep that out of the creek.
      #4 I say your calf's splash is 1 foot tall for every 20 pounds of your calf's weight.
      So your calf's splash must be at most 6 feet tall!
      > How much does my calf weigh in kilograms?
      By my figures, your calf weighs more than 45.359237 kilograms.
      By my figures, your calf weighs at most 54.4310844 kilograms.
      > Does my calf weigh over 60.5 kilograms?
      No.
      By my figures, your calf weighs more than 100 pounds.
      By my figures, your calf weighs at most 120 pounds.
      > My calf weighs less than 40.50 kilograms.
      Yodel-ay-ee-WHOA! Those figures don't agree.
        Yodel-ay!   #1 You say your calf weighs more than 100 pounds.
      So your calf must weigh more than 100 pounds!
        But-ee-hoo! #5 You say your calf weighs less than 40.5 kilograms.
      Which part was stretched? Say 1 or 5.
      > 5
      Out goes #5. It happens to the best of us.
      Told straight, your calf weighs more than 100 pounds.
      """)
}

test "both amounts of a rate are decimals" {
  check_transcript("""
      > My beard weighs 3/4 of a kilogram for every half a meter of my height.
        ~ They tried to weigh your beard on the stockyard's new scale,
        ~ And the needle came down by the Oregon Trail.
      #1 You say your beard weighs 0.75 kilograms for every 0.5 meters of your height.
      Not bad, for someone with no antlers.
      #2 I say my granddaddy weighs 6 times as much as your beard.
      So my granddaddy must weigh 4.5 kilograms for every 0.5 meters of your height!
      > I am 1.8 meters tall.
        ~ I looked up at you from down on the flat,
        ~ Leaned back a mite farther, and off came my hat.
      #3 You say you are 1.8 meters tall.
      So your beard must weigh 2,700 grams!
      Think how far breakfast has to travel.
      #4 I say your breakfast takes 1 minute for every 2 feet of your height.
      So your breakfast must take 2 121/127 minutes!
      > How much does my beard weigh in kilograms?
      By my figures, your beard weighs 2.7 kilograms.
      > why
        #1 You say your beard weighs 0.75 kilograms for every 0.5 meters of your height.
        #3 You say you are 1.8 meters tall.
      So your beard must weigh 2.7 kilograms!
      """)
}

test "\"is as short as\" is a height, unless it's a time" {
  check_transcript("""
      > My dog is as short as a cactus.
        ~ I looked up at your dog from down on the flat,
        ~ Leaned back a mite farther, and off came my hat.
      #1 You say your dog is as tall as a cactus.
      I've measured one of those myself.
      #2 I say a cactus is 12 feet tall.
      So your dog must be 12 feet tall!
      Think how far breakfast has to travel.
      #3 I say your dog's breakfast takes 1 minute for every 2 feet of your dog's height.
      So your dog's breakfast must take 6 minutes!
      > My cat is twice as short as my dog.
        ~ I hunted for your cat till the summer was over,
        ~ And never once thought to look under the clover.
      #4 You say your cat is half as tall as your dog.
      So a cactus must be twice as tall as your cat!
      So your cat must be 6 feet tall!
      > Is my cat as short as 6 feet?
      Yes.
      By my figures, your cat is 6 feet tall.
      > My nap is as short as a sneeze.
        ~ I sat through your nap, and just as I feared,
        ~ I got up with grandkids asleep in my beard.
      #5 You say your nap takes as long as a sneeze.
      I've measured one of those myself.
      #6 I say a sneeze takes 2 seconds.
      So your nap must take 2 seconds!
      Nobody sits through that without coffee.
      #7 I say your nap's coffee ration weighs 1 ounce for every 5 minutes of your nap's time.
      So your nap's coffee ration must weigh 1/150 of an ounce!
      > How tall is my cat in meters?
      By my figures, your cat is 1.8288 meters tall.
      """)
}

test "a mile in under a minute is more than 60 miles an hour" {
  check_transcript("""
      > My horse runs 10 miles an hour.
        ~ I raced against your horse from here to Cheyenne,
        ~ And my shadow gave up and went home again.
      #1 You say your horse goes 10 miles an hour.
      That explains all the dust around here.
      #2 I say your horse's dust cloud is 10 feet tall for every mile an hour of your horse's speed.
      So your horse's dust cloud must be 100 feet tall!
      > Does my horse run a mile in under an hour?
      Yes.
      By my figures, your horse goes 10 miles an hour.
      > My horse runs a mile in under a minute.
      Yodel-ay-ee-WHOA! Those figures don't agree.
        Yodel-ay!   #1 You say your horse goes 10 miles an hour.
      So your horse must go 10 miles an hour!
        But-ee-hoo! #3 You say your horse goes more than 60 miles an hour.
      Which part was stretched? Say 1 or 3.
      > 3
      Out goes #3. It happens to the best of us.
      Told straight, your horse goes 10 miles an hour.
      > My horse runs a mile in about a minute.
      I only deal in exact figures. Put a number on it.
      > Does my horse run a mile within six minutes?
      Yes.
      By my figures, your horse goes 10 miles an hour.
      > Does my horse run a mile in less than six minutes?
      No.
      By my figures, your horse goes 10 miles an hour.
      > My mule runs a mile in just a minute.
        ~ I hollered at your mule to hold up and wait,
        ~ But my howdy got there about three Sundays late.
      #4 You say your mule goes 60 miles an hour.
      So your mule must go 6 times as fast as your horse!
      That explains all the dust around here.
      #5 I say your mule's dust cloud is 10 feet tall for every mile an hour of your mule's speed.
      So your mule's dust cloud must be 600 feet tall!
      > My cat climbs 3 barns in at least two minutes.
        ~ I waited for your cat where the wagon roads cross,
        ~ And my whole northern side has grown over with moss.
      #6 You say your cat covers at most the height of 3 barns in 2 minutes.
      I've measured one of those myself.
      #7 I say a barn is 30 feet tall.
      So your cat must go at most 45 feet a minute!
      That explains all the dust around here.
      #8 I say your cat's dust cloud is 10 feet tall for every mile an hour of your cat's speed.
      So your cat's dust cloud must be at most 5 5/44 feet tall!
      """)
}

test "a height in stories isn't a time" {
  check_transcript("""
      > My barn is three stories tall.
        ~ I looked up at your barn from down on the flat,
        ~ Leaned back a mite farther, and off came my hat.
      #1 You say your barn is as tall as 3 stories.
      Not bad, for someone with no antlers.
      #2 I say my granddaddy is 6 times as tall as your barn.
      So my granddaddy must be as tall as 18 stories!
      > Is my barn shorter than two stories?
      No.
      By my figures, your barn is as tall as 3 stories.
      > Is my barn as short as three stories?
      Yes.
      By my figures, your barn is as tall as 3 stories.
      > My barn is shorter than two stories.
      Yodel-ay-ee-WHOA! Those figures don't agree.
        Yodel-ay!   #1 You say your barn is as tall as 3 stories.
      So your barn must be as tall as 3 stories!
        But-ee-hoo! #3 You say your barn is shorter than 2 stories.
      Which part was stretched? Say 1 or 3.
      > 3
      Out goes #3. It happens to the best of us.
      Told straight, your barn is as tall as 3 stories.
      > My nap is as long as a story.
      Which measure? I know "is as tall as", "weighs", "is as fast as" and "takes".
      > My nap takes as long as a story.
        ~ I sat through your nap, and just as I feared,
        ~ I got up with grandkids asleep in my beard.
      #4 You say your nap takes as long as a story.
      You call that a tall one?
      #5 I say my aunt Hester's yawn takes 5 times as long as your nap.
      So my aunt Hester's yawn must take as long as 5 stories!
      """)
}

test "Ol' Blue and Ol' Red each have a tail" {
  check_transcript("""
      > Ol' Blue is 6 feet tall.
        ~ I looked up at Ol' Blue from down on the flat,
        ~ Leaned back a mite farther, and off came my hat.
      #1 You say Ol' Blue is 6 feet tall.
      I pity whoever has to paint that.
      #2 I say Ol' Blue's paint job takes 1 hour for every 3 feet of Ol' Blue's height.
      So Ol' Blue's paint job must take 2 hours!
      > Ol' Blue is twice as tall as his tail.
        ~ There's snow up on Ol' Blue the whole of July,
        ~ And a line of tired eagles that couldn't get by.
      #3 You say Ol' Blue is twice as tall as Ol' Blue's tail.
      So Ol' Blue's tail must be 3 feet tall!
      I pity whoever has to paint that.
      #4 I say Ol' Blue's tail's paint job takes 1 hour for every 3 feet of Ol' Blue's tail's height.
      So Ol' Blue's tail's paint job must take 1 hour!
      > Ol' Red is 4 feet tall.
        ~ I climbed up on Ol' Red one late afternoon,
        ~ And got both my antlers hung up on the moon.
      #5 You say Ol' Red is 4 feet tall.
      So Ol' Red must be 1 1/3 times as tall as Ol' Blue's tail!
      I pity whoever has to paint that.
      #6 I say Ol' Red's paint job takes 1 hour for every 3 feet of Ol' Red's height.
      So Ol' Red's paint job must take 1 1/3 hours!
      > Ol' Red is twice as tall as his tail.
        ~ I looked up at Ol' Red from down on the flat,
        ~ Leaned back a mite farther, and off came my hat.
      #7 You say Ol' Red is twice as tall as Ol' Red's tail.
      So Ol' Blue's tail must be 1 1/2 times as tall as Ol' Red's tail!
      So Ol' Red's tail must be 2 feet tall!
      > How tall is Ol' Blue's tail?
      By my figures, Ol' Blue's tail is 3 feet tall.
      > My buckin' bronco weighs twice as much as my cows' trough.
        ~ They tried to weigh your buckin' bronco on the stockyard's new scale,
        ~ And the needle came down by the Oregon Trail.
      #8 You say your buckin' bronco weighs twice as much as your cows' trough.
      You call that a tall one?
      #9 I say my granddaddy weighs 5 times as much as your buckin' bronco.
      So my granddaddy must weigh 10 times as much as your cows' trough!
      """)
}

test "a quarter horse's saddle is a whole saddle" {
  check_transcript("""
      > A quarter horse's saddle weighs 40 pounds.
        ~ They tried to weigh a quarter horse's saddle on the stockyard's new scale,
        ~ And the needle came down by the Oregon Trail.
      #1 You say a quarter horse's saddle weighs 40 pounds.
      Keep that out of the creek.
      #2 I say a quarter horse's saddle's splash is 1 foot tall for every 20 pounds of a quarter horse's saddle's weight.
      So a quarter horse's saddle's splash must be 2 feet tall!
      > A horse's saddle weighs 40 pounds.
        ~ They rested a horse's saddle on the plain for a spell,
        ~ And that's how the county came into a well.
      #3 You say a horse's saddle weighs 40 pounds.
      So a horse's saddle must weigh as much as a quarter horse's saddle!
      Keep that out of the creek.
      #4 I say a horse's saddle's splash is 1 foot tall for every 20 pounds of a horse's saddle's weight.
      So a horse's saddle's splash must be 2 feet tall!
      > A third grader's desk is 2 feet tall.
        ~ I looked up at a third grader's desk from down on the flat,
        ~ Leaned back a mite farther, and off came my hat.
      #5 You say a third grader's desk is 2 feet tall.
      I pity whoever has to paint that.
      #6 I say a third grader's desk's paint job takes 1 hour for every 3 feet of a third grader's desk's height.
      So a third grader's desk's paint job must take 40 minutes!
      > My mule is a quarter horse's height.
        ~ There's snow up on your mule the whole of July,
        ~ And a line of tired eagles that couldn't get by.
      #7 You say your mule is as tall as a quarter horse.
      Not bad, for someone with no antlers.
      #8 I say my granddaddy is 5 times as tall as your mule.
      So my granddaddy must be as tall as 5 quarter horses!
      > My dog is a third Bill's height.
        ~ I hunted for your dog till the summer was over,
        ~ And never once thought to look under the clover.
      #9 You say your dog is 1/3 as tall as Bill.
      Not bad, for someone with no antlers.
      #10 I say my aunt Hester is 1/4 as tall as your dog.
      So my aunt Hester must be 1/12 as tall as Bill!
      > My cat is a quarter of a horse's height.
        ~ I hunted for your cat till the summer was over,
        ~ And never once thought to look under the clover.
      #11 You say your cat is 1/4 as tall as a horse.
      Shucks, that's nothing.
      #12 I say my uncle Zeke is half as tall as your cat.
      So my uncle Zeke must be 1/8 as tall as a horse!
      """)
}

test "\"as fast as three barns a minute\" is a pace" {
  check_transcript("""
      > My cat climbs 10 barns a minute.
        ~ I raced against your cat from here to Cheyenne,
        ~ And my shadow gave up and went home again.
      #1 You say your cat covers the height of 10 barns in 1 minute.
      I've measured one of those myself.
      #2 I say a barn is 30 feet tall.
      So your cat must go 5 feet a second!
      That explains all the dust around here.
      #3 I say your cat's dust cloud is 10 feet tall for every mile an hour of your cat's speed.
      So your cat's dust cloud must be 34 1/11 feet tall!
      > Is my cat as fast as ten barns a minute?
      Yes.
      By my figures, your cat covers the height of 10 barns in 1 minute.
      > My cat is as fast as three barns a minute.
      Yodel-ay-ee-WHOA! Those figures don't agree.
        Yodel-ay!   #1 You say your cat covers the height of 10 barns in 1 minute.
      So your cat must cover the height of 10 barns in 1 minute!
        But-ee-hoo! #4 You say your cat covers the height of 3 barns in 1 minute.
      Which part was stretched? Say 1 or 4.
      > 4
      Out goes #4. It happens to the best of us.
      Told straight, your cat covers the height of 10 barns in 1 minute.
      > Is my cat at least as fast as three barns a minute?
      Yes.
      By my figures, your cat covers the height of 10 barns in 1 minute.
      > My dog runs twice as fast as three barns a minute.
        ~ I hollered at your dog to hold up and wait,
        ~ But my howdy got there about three Sundays late.
      #5 You say your dog covers the height of 6 barns in 1 minute.
      So your cat must go 1 2/3 times as fast as your dog!
      So your dog must go 3 feet a second!
      > My hen is twice as slow as four barns a minute.
        ~ One pass of your hen through the cattleman's lots,
        ~ And the cows were all standing a yard from their spots.
      #6 You say your hen covers the height of 2 barns in 1 minute.
      So your dog must go 3 times as fast as your hen!
      So your hen must go 1 foot a second!
      """)
}

test "\"taller than a barn by 3 feet\" is refused" {
  check_transcript("""
      > My mule is taller than a barn by 3 feet.
      By how many times? Say it like "three times taller than a barn".
      > My mule weighs more than my ox by a ton.
      By how many times? Say it like "three times taller than a barn".
      > Is my mule taller than a barn by 3 feet?
      By how many times? Say it like "three times taller than a barn".
      > My mule is taller than the barn by the creek.
        ~ I looked up at your mule from down on the flat,
        ~ Leaned back a mite farther, and off came my hat.
      #1 You say your mule is taller than the barn by the creek.
      Not bad, for someone with no antlers.
      #2 I say my granddaddy is 6 times as tall as your mule.
      So my granddaddy must be more than 6 times as tall as the barn by the creek!
      """)
}

test "a siesta of nearly ten minutes is told in minutes" {
  check_transcript("""
      > My calf weighs 45 kilograms.
        ~ They tried to weigh your calf on the stockyard's new scale,
        ~ And the needle came down by the Oregon Trail.
      #1 You say your calf weighs 45 kilograms.
      Hauling that much around is tiring work.
      #2 I say your calf's siesta takes 1 minute for every 10 pounds of your calf's weight.
      So your calf's siesta must take 9 41,766,867/45,359,237 minutes!
      > My hen weighs 2 kilograms.
        ~ They rested your hen on the plain for a spell,
        ~ And that's how the county came into a well.
      #3 You say your hen weighs 2 kilograms.
      So your calf must weigh 22 1/2 times as much as your hen!
      Hauling that much around is tiring work.
      #4 I say your hen's siesta takes 1 minute for every 10 pounds of your hen's weight.
      So your hen's siesta must take 26 20,659,838/45,359,237 seconds!
      > My mule runs 40 km/h.
        ~ I raced against your mule from here to Cheyenne,
        ~ And my shadow gave up and went home again.
      #5 You say your mule goes 40 kilometers an hour.
      That explains all the dust around here.
      #6 I say your mule's dust cloud is 10 feet tall for every mile an hour of your mule's speed.
      So your mule's dust cloud must be 75 25/33 meters tall!
      > My flea is half an inch tall.
        ~ I looked up at your flea from down on the flat,
        ~ Leaned back a mite farther, and off came my hat.
      #7 You say your flea is 1/2 of an inch tall.
      Think how far breakfast has to travel.
      #8 I say your flea's breakfast takes 1 minute for every 2 feet of your flea's height.
      So your flea's breakfast must take 1 1/4 seconds!
      > How tall is my flea?
      By my figures, your flea is 1/2 of an inch tall.
      > How tall is my flea in feet?
      By my figures, your flea is 1/24 of a foot tall.
      """)
}

test "Bill's boots keep their capital" {
  check_transcript("""
      > Bill's boots are 2 feet tall.
        ~ I looked up at Bill's boots from down on the flat,
        ~ Leaned back a mite farther, and off came my hat.
      #1 You say Bill's boots are 2 feet tall.
      I pity whoever has to paint that.
      #2 I say Bill's boots' paint job takes 1 hour for every 3 feet of Bill's boots' height.
      So Bill's boots' paint job must take 40 minutes!
      > How tall are Bill's boots in inches?
      By my figures, Bill's boots are 24 inches tall.
      """)
}

test "a dispute waits for a part of its chain, which may be the jackalope's" {
  check_transcript("""
      > My horse is as tall as three barns.
        ~ I looked up at your horse from down on the flat,
        ~ Leaned back a mite farther, and off came my hat.
      #1 You say your horse is as tall as 3 barns.
      I've measured one of those myself.
      #2 I say a barn is 30 feet tall.
      So your horse must be 90 feet tall!
      Think how far breakfast has to travel.
      #3 I say your horse's breakfast takes 1 minute for every 2 feet of your horse's height.
      So your horse's breakfast must take 45 minutes!
      > My horse is 60 feet tall.
      Yodel-ay-ee-WHOA! Those figures don't agree.
        Yodel-ay!   #1 You say your horse is as tall as 3 barns.
        Odel-ee!    #2 I say a barn is 30 feet tall.
      So your horse must be 90 feet tall!
        But-ee-hoo! #4 You say your horse is 60 feet tall.
      Which part was stretched? Say 1, 2 or 4.
      > My dog weighs a ton.
      One whopper at a time.
      Which part was stretched? Say 1, 2 or 4.
      > 3
      #3 is no part of this.
      Which part was stretched? Say 1, 2 or 4.
      > How tall is my horse in barns?
      By my figures, your horse is as tall as 3 barns.
      > Number 2 was stretched.
      Out goes #2. Caught by the antlers! I did stretch that one.
        ~ There's snow up on your horse the whole of July,
        ~ And a line of tired eagles that couldn't get by.
      #4 You say your horse is 60 feet tall.
      So a barn must be 20 feet tall!
      It takes a heavy hat to stay on in that wind.
      #5 I say your horse's Sunday hat weighs 3 ounces for every foot of your horse's height.
      So your horse's Sunday hat must weigh 11 1/4 pounds!
      > What is a barn's height?
      By my figures, a barn is 20 feet tall.
      > How long does my horse's breakfast take?
      By my figures, your horse's breakfast takes 30 minutes.
      """)
}

test "each chain against a boast is yodeled in turn" {
  check_transcript("""
      > My mule weighs a ton.
        ~ They tried to weigh your mule on the stockyard's new scale,
        ~ And the needle came down by the Oregon Trail.
      #1 You say your mule weighs 1 ton.
      Hauling that much around is tiring work.
      #2 I say your mule's siesta takes 1 minute for every 10 pounds of your mule's weight.
      So your mule's siesta must take 3 1/3 hours!
      > He weighs 2,000 pounds.
        ~ They rested your mule on the plain for a spell,
        ~ And that's how the county came into a well.
      #3 You say your mule weighs 2,000 pounds.
      That squares exactly with #1. An honest liar!
      Keep that out of the creek.
      #4 I say your mule's splash is 1 foot tall for every 20 pounds of your mule's weight.
      So your mule's splash must be 100 feet tall!
      > He's 3 tons.
      Yodel-ay-ee-WHOA! Those figures don't agree.
        Yodel-ay!   #1 You say your mule weighs 1 ton.
      So your mule must weigh 1 ton!
        But-ee-hoo! #5 You say your mule weighs 3 tons.
      Which part was stretched? Say 1 or 5.
      > 1
      Out goes #1. It happens to the best of us.
      Yodel-ay-ee-WHOA! Those figures don't agree.
        Yodel-ay!   #3 You say your mule weighs 2,000 pounds.
      So your mule must weigh 1 ton!
        But-ee-hoo! #5 You say your mule weighs 3 tons.
      Which part was stretched? Say 3 or 5.
      > the new one
      Out goes #5. It happens to the best of us.
      Told straight, your mule weighs 1 ton.
      > Take back 3.
      Out goes #3. It happens to the best of us.
      > How much does my mule weigh?
      I can't work that out yet. Tell me more about your mule's weight.
      """)
}

test "\"short\" is a height in some wordings, and is asked about in others" {
  check_transcript("""
      > My mule stands shorter than a barn.
        ~ I hunted for your mule till the summer was over,
        ~ And never once thought to look under the clover.
      #1 You say your mule is shorter than a barn.
      I've measured one of those myself.
      #2 I say a barn is 30 feet tall.
      So your mule must be less than 30 feet tall!
      Think how far breakfast has to travel.
      #3 I say your mule's breakfast takes 1 minute for every 2 feet of your mule's height.
      So your mule's breakfast must take less than 15 minutes!
      > My mule stands as short as a barn.
      Which measure? I know "is as tall as", "weighs", "is as fast as" and "takes".
      > My mule stands at least as short as a barn.
        ~ I hunted for your mule till the summer was over,
        ~ And never once thought to look under the clover.
      #4 You say your mule is at most as tall as a barn.
      That squares exactly with #1. An honest liar!
      Not bad, for someone with no antlers.
      #5 I say my granddaddy is 1/6 as tall as your mule.
      So my granddaddy must be less than 1/6 as tall as a barn!
      > My mule's height is 3 times shorter than a barn.
      Which measure? I know "is as tall as", "weighs", "is as fast as" and "takes".
      > My mule's height is at least 3 times shorter than a barn.
        ~ I hunted for your mule till the summer was over,
        ~ And never once thought to look under the clover.
      #6 You say your mule is at most 1/3 as tall as a barn.
      So your mule must be at most 10 feet tall!
      It takes a heavy hat to stay on in that wind.
      #7 I say your mule's Sunday hat weighs 3 ounces for every foot of your mule's height.
      So your mule's Sunday hat must weigh at most 30 ounces!
      > My hen's height is twice as short as a barn.
        ~ I hunted for your hen till the summer was over,
        ~ And never once thought to look under the clover.
      #8 You say your hen is half as tall as a barn.
      So your hen must be 15 feet tall!
      Think how far breakfast has to travel.
      #9 I say your hen's breakfast takes 1 minute for every 2 feet of your hen's height.
      So your hen's breakfast must take 7 1/2 minutes!
      > How short is my hen?
      Which measure? I know "is as tall as", "weighs", "is as fast as" and "takes".
      """)
}

test "a pace is compared and asked about, but not with two limits or a margin" {
  check_transcript("""
      > My cat runs at the speed of 12 barns a minute.
        ~ I raced against your cat from here to Cheyenne,
        ~ And my shadow gave up and went home again.
      #1 You say your cat covers the height of 12 barns in 1 minute.
      I've measured one of those myself.
      #2 I say a barn is 30 feet tall.
      So your cat must go 6 feet a second!
      That explains all the dust around here.
      #3 I say your cat's dust cloud is 10 feet tall for every mile an hour of your cat's speed.
      So your cat's dust cloud must be 40 10/11 feet tall!
      > Is my cat half the speed of 24 barns a minute?
      Yes.
      By my figures, your cat covers the height of 12 barns in 1 minute.
      > Is my cat twice as slow as 24 barns in under a minute?
      No.
      By my figures, your cat covers the height of 12 barns in 1 minute.
      > Is my cat's speed 12 barns within a minute?
      Yes.
      By my figures, your cat covers the height of 12 barns in 1 minute.
      > Is my cat 6 feet a second?
      Yes.
      By my figures, your cat goes 6 feet a second.
      > My cat runs over a mile in under a minute.
      My ears missed that. Try one boast, like "my mule weighs as much as six cows".
      > My cat runs a mile in well under a minute.
      I only deal in exact figures. Put a number on it.
      > My cat climbs the speed of the moon in a minute.
      Which measure? I know "is as tall as", "weighs", "is as fast as" and "takes".
      > My cat runs faster than a train by a few mph.
      By how many times? Say it like "three times taller than a barn".
      > My cat runs twice the speed of a train by just a foot.
      By how many times? Say it like "three times taller than a barn".
      """)
}

test "a part or an apostrophe may belong to an owner" {
  check_transcript("""
      > A Quarter Horse's height is 5 feet.
        ~ I looked up at a Quarter Horse from down on the flat,
        ~ Leaned back a mite farther, and off came my hat.
      #1 You say a Quarter Horse is 5 feet tall.
      Think how far breakfast has to travel.
      #2 I say a Quarter Horse's breakfast takes 1 minute for every 2 feet of a Quarter Horse's height.
      So a Quarter Horse's breakfast must take 2 1/2 minutes!
      > My mule is twice two quarter horses' height.
        ~ There's snow up on your mule the whole of July,
        ~ And a line of tired eagles that couldn't get by.
      #3 You say your mule is 4 times as tall as quarter horses.
      So your mule must be 20 feet tall!
      Think how far breakfast has to travel.
      #4 I say your mule's breakfast takes 1 minute for every 2 feet of your mule's height.
      So your mule's breakfast must take 10 minutes!
      > Is my mule four times a quarter horse's height?
      Yes.
      By my figures, your mule is as tall as 4 quarter horses.
      > My dog is a third this horse's height.
        ~ I hunted for your dog till the summer was over,
        ~ And never once thought to look under the clover.
      #5 You say your dog is 1/3 as tall as this horse.
      Not bad, for someone with no antlers.
      #6 I say my granddaddy is 1/6 as tall as your dog.
      So my granddaddy must be 1/18 as tall as this horse!
      > My darlin's hat weighs half as much as my darlin'.
        ~ Tie a string around your darlin's hat, and a rock, if you please,
        ~ For I feel in my whiskers the start of a sneeze.
      #7 You say your darlin's hat weighs half as much as your darlin'.
      You call that a tall one?
      #8 I say my aunt Hester weighs 1/5 as much as your darlin's hat.
      So my aunt Hester must weigh 1/10 as much as your darlin'!
      > Cowboys' hats are 2 feet tall.
        ~ I looked up at Cowboys's hats from down on the flat,
        ~ Leaned back a mite farther, and off came my hat.
      #9 You say Cowboys's hats are 2 feet tall.
      So your mule must be 10 times as tall as Cowboys's hats!
      I pity whoever has to paint that.
      #10 I say Cowboys's hats' paint job takes 1 hour for every 3 feet of Cowboys's hats' height.
      So Cowboys's hats' paint job must take 40 minutes!
      > How tall are the cowboys' hats in inches?
      By my figures, the cowboys' hats are 24 inches tall.
      """)
}
