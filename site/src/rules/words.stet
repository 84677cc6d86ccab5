// The built-in list of words that chickens carry.
import ./errands { Word }

pub const chicken_words: List<Word> = read_words("""
  acorn apron apple attic anvil ankle apricot almanac anchovy armchair artichoke accordion
  asparagus applesauce afternoon
  bacon broom butter bonnet barley bucket biscuit bagpipe beehive buttercup breakfast blackberry
  bumblebee broomstick
  cider cloak clover cheese candle cobweb cabbage crumpet custard cauldron cornflower cantaloupe
  candlestick cobblestone
  daisy dough donkey drowsy dinner duvet drizzle doorknob dumpling dandelion daydream dragonfly
  drawbridge doorstep
  eggs elbow eggnog errand easel ember elder eagle earwig eggcup earmuff eyebrow eggshell eggplant
  elephant envelope eiderdown earthworm elderberry evergreen embroidery escapade
  fudge fluff fiddle ferret fennel fence feather flannel flapjack foxglove farmhouse fireplace
  flowerpot fisherman
  goose gravy garlic goblet ginger gossip gherkin griddle gumboot gargoyle goldfinch gooseberry
  gingerbread grandmother
  honey hedge hiccup hamper hazel helmet haddock hammock haystack hedgehog horseshoe honeycomb
  hullabaloo handkerchief
  icing itchy idle icicle igloo inkpot island iris indigo inkling ironing icehouse inkwell
  innkeeper inchworm itinerary ingredient invitation indigestion interlude
  jelly jumper jingle juggle jester juniper jackdaw jamboree jellybean jackrabbit
  kettle kipper kitten knees kazoo kitchen ketchup knapsack kindling kingfisher kerfuffle
  ladle lemon lentil ladder lunch locket lantern lettuce laundry lavender ladybird lemonade
  limerick lighthouse leftovers
  mitten muffin marrow meadow moth mutton mustard molehill marigold mushroom marmalade
  moustache marshmallow
  nutmeg noodle napkin nettle nest nibble nugget nightcap nostril noggin nonsense nectarine
  nightgown nutcracker nincompoop neighbor
  onion otter olive oven oats omelet orange oyster oatcake orchard oregano oatmeal overcoat
  outhouse ointment overalls ornament orchestra overboard omnibus
  pickle plum puddle pebble pantry parsnip pancake pudding porridge pitchfork periwinkle
  pumpernickel
  quilt quince quack quiche quibble quarrel quagmire quicksand quarterstaff
  radish rake raisin roost ribbon rascal rhubarb rooster raincoat rosemary raspberry rigmarole
  ragamuffin rattlesnake
  scone socks spoon saddle supper sneeze sausage slipper saucepan scarecrow sourdough strawberry
  shenanigans
  toast teapot turnip toffee trout tulip thimble treacle trousers toadstool tablecloth turnstile
  tambourine thunderclap
  udder uncle upset urchin unwind uphill uproar utensil ukulele unicorn umbrella upstairs
  underwear unicycle upholstery undergrowth
  vicar velvet violet vest veggie vinegar vanilla village vagabond vegetable vermicelli
  waffle wheat walnut wobble weasel whisker waistcoat windmill woodshed watercress wheelbarrow
  xylem xenon xylitol xylophone
  yolk yarn yeast yodel yogurt yawning yuletide yearling yesterday yardstick
  zest zigzag zipper zither zucchini zeppelin zookeeper
  """)

pub fn read_words(text: Str) -> List<Word> {
  text.words()
    .list()
    .map(word => Word.of(word) else panic("a word has a letter that can't be typed"))
}
