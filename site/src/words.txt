ace act add ado aft age ago aid ail aim air ale all amp and ant any ape apt arc are ark arm art ash
ask ate awe axe bad bag ban bar bat bay bed bee beg bet bid big bin bit boa bog boo bop bot bow box
boy bud bug bun bus but buy bye cab can cap car cat cod cog con coo cop cot cow coy cry cub cue cup
cut dab dad dam day den dew did die dig dim din dip doe dog dot dry dud due dug duo dye ear eat ebb
eel egg ego elf elk elm emu end eon era eve ewe eye fad fan far fat fax fed fee few fib fig fin fir
fit fix flu fly foe fog for fox fry fun fur gag gal gap gas gel gem get gig gin gnu god goo got gum
gut guy gym had ham has hat hay hem hen her hex hey hid him hip his hit hoe hog hop hot how hub hue
hug hum hut ice icy ill imp ink inn ion ire irk ivy jab jam jar jaw jay jet jig job jog jot joy jug
keg key kid kin kit lab lad lag lap law lax lay led leg let lid lie lip lit lob log lot low lug mad
man map mat may men met mix mob mom moo mop mow mud mug nab nag nap net new nil nip nod nor not now
nun nut oaf oak oar oat odd ode off oil old one orb ore our out owe owl own pad pal pan par pat paw
pay pea peg pen pep pet pew pie pig pin pit pod pop pot pro pry pub pun pup put rag ram ran rap rat
raw ray red rib rid rig rim rip rob rod roe rot row rub rue rug rum run rut rye sad sag sap sat saw
say sea see set sew she shy sin sip sir sit six ski sky sly sob son sow soy spa spy sty sub sue sum
sun tab tag tan tap tar tax tea tee ten the tie tin tip toe ton too top tot tow toy try tub tug two
urn use van vat vet vex vow wag war was wax way web wed wee wet who why wig win wit woe wok won woo
wow yak yam yap yes yet yew you zap zen zip zoo

able ache acid acre aged ahoy airy ajar alas ally aloe also alto amen ante arch area aria arid army
atom aunt aura auto away axle babe baby back bail bait bake bald bale ball balm band bane bang bank
bard bare bark barn base bash bask bass bath bats bead beak beam bean bear beat beds beef beep beer
bees beet bell belt bend bent best bike bill bind bird bite blip blob blot blow blue blur boar boat
body boil bold bolt bond bone book boom boon boot bore born boss both bowl brag bran brat brew brie
brim buck bugs bulb bull bump bunk burn burp bush bust busy buzz cafe cage cake calf call calm came
camp cane cape card care carp cars cart case cash cast cats cave cell cent char chat chef chew chin
chip chop city clam clan clap claw clay clip clod clog clot club clue coal coat code coil coin cola
cold colt comb come cone cook cool coot cope cord core cork corn cost cove cozy crab crew crop crow
cube cult cure curl cute dale dame damp dare dark darn dart dash date dawn days daze dead deal dear
debt deck deed deep deer deli dent desk dial dice diet dime dine dire dirt dish dive dock dole doll
dolt dome done doom door dose dote dove down doze drab drag draw drip drop drum duck dude duel duet
duke dull dump dune dusk dust each earl earn ears ease east easy eats echo edge eels eggs else envy
epic even ever evil exit eyes face fact fade fail fair fake fall fame fang fare farm fast fate fawn
fear feat feed feel feet fell felt fern feud file film find fine fire firm fish fist five fizz flag
flat flaw flea fled flee flew flip flop flow foal foam foil fold folk fond food fool foot ford fork
form fort foul four fowl free fret frog fuel full fume fury fuse fuzz gain gala gale game gasp gate
gaze gear gift girl give glad glee glen glow glue glum gnat goal goat gold golf gone good goof gown
grab gray grew grid grim grin grip grit grow grub gulf gull gust hail hair half hall halo halt hand
hard hare harm harp hate haul have hawk haze hazy head heal heap hear heat heel heir held hell helm
help herb herd here hero hide high hike hill hint hire hiss hive hoax hold hole holy home honk hood
hoof hook hoop hoot hope horn hose host hour howl huge hull hunt hurt hush idea idle idol inch into
iris iron isle itch item jade jail jazz jest jinx join joke jolt jump junk just kale keel keen keep
kelp kept keys kick kiln kilt kind king kiss kite knee knit knot know lace lady lair lake lamb lame
lamp land lane lard lark last late lava lawn lazy lead leaf leak lean leap left lend lens less liar
lice lick lies life lift like lily limb lime limo line link lint lion lips list live load loaf loan
lock loft lone long look loom loon loop loot lord lore lose loss lost loud love luck lull lump lure
lurk lush lute made maid mail main make male mall malt mane many mare mark mart mash mask mast mate
maze meal mean meat meet melt memo mend menu meow mesa mess mice mild mile milk mill mime mind mine
mint mire miss mist mite moan moat mode mold mole molt monk mood moon moor moot mope more moss most
mote moth move much mule muse must mute myth nail name navy near neat neck need neon nerd nest news
newt next nice nine node noel none nook noon nope nose note nuts oath oats oboe odds odor ogre oily
okay omen once only oops ooze opal open oven over pace pack page paid pail pain pair pale palm pane
park part pass past path pave pawn peak pear peat peek peel peer pelt pest pets pick pier pies pile
pill pine pink pint pipe pity plan play plea plot plow plum poem poet poke pole polo pond pony pool
poor pore pork port pose posh post pour pout pray prey prom prop puff pull pulp puma punk pure purr
push quit quiz race raft rage raid rail rain rake ramp rant rare rash rate rats rave read real reap
reed reef reek reel rent rest rice rich ride rift rile rind ring rink riot ripe rise risk rite road
roam roar robe rock rode role roll roof rook room root rope rose rosy rove ruby rude ruin rule rune
ruse rush rust safe saga sage said sail sale salt same sand sane sang save scam scar seal seam sear
seat seed seek seem seen seer self sell send sent shed shin ship shoe shoo shop shot show shut sick
side sigh sign silk silo silt sing sink sire site size skid skin skip slab slam slap sled slid slim
slip slob slop slot slow slug smog snag snap snip snob snow snug soak soap soar sock soda sofa soft
soil sold sole solo some song soon soot sore sort soul soup sour span spin spit spot spud spur stag
star stay stem step stew stir stop stun suds suit sulk sunk sure surf swam swan swap sway swim taco
tail take tale talk tall tame tank tape tart task taxi teal team tear teen tell tend tent term test
text that thaw them then they thin this thud tick tide tidy tied tier tile till tilt time tine tint
tiny tire toad toes tofu toil told toll tomb tome tone tool toot torn toss tote tour town trap tray
tree trek trim trio trip trot true tuba tube tuna tune turf turn tusk twig twin type ugly undo unit
urge used vain vale vane vase vast veal veil vein vent very vest veto vibe vice view vile vine void
vole volt vote wade wage wail wait wake walk wall wand wane want ward warm warn warp wart wary wash
wasp watt wave weak wear weed week weep well went wept west what when whim wide wife wild will wilt
wily wind wine wing wink wipe wire wise wish wisp with woke wolf wood woof wool word wore work worm
worn wrap wren yard yarn yawn year yell yelp yeti yoga yolk your zany zeal zero zest zinc zone zoom

abode about above acorn actor adore after again agent aisle alarm alert alibi alien alive alley
aloft aloha alone along aloof aloud altar amber amble amigo ample angel anger angle ankle apple
apron arena argue arise armor aroma arrow ashes aside aspen atlas atoll atone attic awake awful
bacon badge bagel baker balmy banjo barge baron basil basin baste bathe baton bayou beach beans
beard beast begin belle belly below berry bingo birch bison black blade blame bland blank blast
blaze bleak bleat blend bless blind blink bliss bloat block bloom blues bluff blunt blush board
boast boats bones bonus booth boots bored bound brace braid brain brake brand brass brave bread
break bride brief brine bring brisk broke brook broom broth brown brush brute budge bugle bunny
burnt burst cabin cable cacti camel cameo canal candy canoe caper cargo carol carve catch cedar
cello chain chair chalk chant chaos charm chart chase cheap cheat cheer chess chest chief child
chili chill chime choir chore cider cigar claim clash class clean clear clerk cliff climb cloak
clock clone close cloth cloud clove clown coast cobra cocoa comet coral corny couch count court
cover crane crash crate crave crawl crazy creak cream creek creep crest crime crisp croak crone
crook crowd crown cruel crumb crush crust curse curve daily dairy daisy dance dandy dealt death
decoy delay delta demon dense depot devil diary diner dingo dirty disco ditch diver dizzy dodge
donut doubt dough dozen draft drain drake drama dread dream dress drift drink drive drone drool
dunes dusty dwell eager eagle early earth easel eaten eerie eight elbow elder elite elope ember
emote empty enjoy enter erase error event exile extra fable faded faint fairy faith false fancy
fatal feast fence feral ferry fever field fiend fiery fight final fired first flair flake flame
flare flash fleas fleet flies fling flint flirt float flock flood floor flour flute focus foggy
folly force forge forte forty found frame fraud fresh fried fries front frost frown froze fruit
fudge funny gator geese genie ghost ghoul giant giddy glade glare glass gleam glide glint gloat
globe gloom glory glove gnome going goose gorge grace grade grain grand grant grape grass grate
grave gravy great greed green greet grief grill grime grind groan groom grove growl gruel guard
guess guest guide habit happy haste hasty hatch haunt haven hazel heart heavy hedge heist hello
heron hinge hippo hobby holly homer honey honor horse hotel hound house hover human humid humor
hurry ideal igloo image inlet inner irate irony islet ivory jelly jewel joint joker jolly judge
juice karma kayak kitty kneel knife knock koala label laden ladle lager lance large laser lasso
latch later latte laugh layer leaky learn lease least leave ledge lemon level light lilac limbo
linen liner llama lobby local lodge lofty loner loose loser lotus lousy loved lover loyal lucky
lunar lunch magic major maker mango manor maple march marsh match maybe mayor medal melon mercy
merit merry messy metal meter midge might mimic miner minor mirth miser misty model moist molar
moldy money month moody moose moral mossy motel motor motto mound mount mourn mouse mouth movie
muddy mural music musty nacho naive nasty navel nerve never night ninja noble noise noisy nomad
north novel nudge nurse oasis ocean offer often older olive onion opera orbit order organ other
otter outer owlet owner ozone paint panda panel panic pants paper party pasta paste patio pause
peace peach pearl pecan pedal penny peril petal phone photo piano piece pilot pinch pines pinto
pixel pizza place plaid plain plane plant plate plaza plead plume plush poems point poker polar
porch pound power prank press price pride prime print prism prize prone proof prose proud prowl
prune pulse punch puppy purse quail quake queen quest quick quiet quilt quite quote radar radio
rainy raise rally ranch range rapid raven reach ready realm rebel regal reign relax relay relic
remit renew reset retro revel rhino rhyme rider ridge right rinse risen risky rival river roast
robin robot rocky rodeo rogue rooms roomy roost roots roses rough round route rover rowdy royal
ruins ruler rumor rural rusty sable sadly saint salad salon salsa salty sandy satin sauce sauna
saved scale scare scarf scary scene scent scone scoop score scorn scout scrap sedan sense seven
shade shady shake shale shame shape share shark sharp shave sheep sheet shelf shell shift shine
shiny shire shirt shock shoes shone shoot shore short shout shove sight silly siren skate skies
skill skull skunk slant slate sleep sleet slept slice slide slime slope sloth small smart smell
smelt smile smirk smite smoke smote snack snail snake snare sneak snore snort snout snowy sober
solar solid sonic sorry sound south space spade spare spark speak spear speed spell spend spent
spice spicy spike spill spine spire spite split spoil spoke spook spoon spore sport spree squid
stage stain stair stake stale stall stamp stand stare stark stars start state steak steal steam
steed steel steep steer stern stick still sting stink stole stomp stone stony stood stool store
stork storm story stout stove straw stray strip stuck study stump style sugar suite sunny super
surge swamp swear sweat sweep sweet swell swept swift swine swing swirl swoon sword syrup table
taken tales talon tango taste tasty teach tears tease teeth tempo tense thank theme there thief
thing think thorn those three throw thyme tiara tidal tides tiger tight timer timid tipsy tired
titan title toast today token tonic tooth topaz torch total totem touch tough towel tower trace
track trade trail train tramp trash tread treat trees trend trial tribe trick troll trout truce
truck trunk trust truth tulip tuner twang twice twine twirl twist uncle under union unite unlit
untie until upset urban usual vague valet valid value vapor vault venom verse video vigil villa
vinyl viola viper visit vista vital vivid vocal voice vowel wager wagon waltz waste watch water
waves weary weave wedge weird whale wheat wheel where while whine whirl white whole widow windy
wiper wired witch woman woods world worry worse worst worth wound wreck write wrong wrote yacht
yearn yeast yield yodel young yours youth zebra

absent admire adrift afloat almond almost always amulet anchor animal answer antler anyone arcade
arrest arrive artist ascent ashore asleep astral autumn avenue badger ballet bamboo banana bandit
banner banter barrel barren basket battle beacon beagle beauty beaver beetle before behind belong
better beware beyond bitter blonde border bottle bottom bounce branch breath breeze bridal bridge
bright broken bronze bubble bucket bundle burger burrow bushel butler butter button cactus camera
camper cancel candle canyon carpet carrot cartel casino castle cattle cellar cement center cereal
chance change chapel charge cheers cheese cherry chisel chrome cinder cinema circle circus clever
closed closer closet cloudy clover cobalt coffee comedy cookie copper corner corral cosmic cotton
cougar cowboy coyote cradle crater crayon create credit creepy cruise cursed damsel dancer danger
dazzle dealer decent defeat delete dental desert desire detail detour devote dinner divine doctor
dollar donate donkey doodle double dragon dreams dreamy drench driver easter eleven embers empire
endure engine escape estate exhale expire falcon fallen family famous faster father fellow fiddle
fiesta finale finest finger fleece flight floral florid flower forest forget fossil friend fright
frozen future galaxy gamble garage garden garlic gentle giggle ginger glance glider global gloomy
goblet goblin golden gopher gospel gravel grease grotto ground grumpy guitar hamlet hammer handle
harbor haunts heaven helmet herald hermit hidden hiding hollow honest hornet horror hostel humble
hunger hungry hunter hustle ignite indigo inhale inmate insane insect inside intent invent invite
island jacket jaguar jester jingle jungle kennel kettle kindle kitten knight ladder lagoon lament
lately laurel leader legend lentil lesson letter lights linger listen little lively lizard locket
lodger lonely longer lotion lounge lovely lovers lumber magnet mantel mantle marble marine market
maroon marvel master matter meadow mellow melody melted memory mental meteor middle mighty mingle
minnow minute mirage mirror misery misfit mister mitten modern modest molten moment monkey morsel
mortal mother motion motley muffin muscle museum mutter myself mystic narrow native nature nearby
nectar needle nestle nettle nickel nimble nobody noodle normal notice nugget number nutmeg ocelot
office oldest omelet orange orchid ordeal outlaw outlet oyster paddle palace pallet parade parcel
pardon parent parlor parrot pastel pastry patrol peanut pebble pellet pencil people pepper petrol
pickle picnic pigeon pillow pirate pistol planet please pledge plenty pocket poetry poison police
polite ponder poodle portal poster potato potion powder prayer pretty priest prince prison puddle
purple puzzle rabbit racket raisin ramble random ranger ransom rascal rattle reason recent record
refuge regret relief remain remedy remote rental repair repeat repent rescue resent resort retire
return reveal reward ribbon riddle ripple roamer robber rocket rodent roller rotten rubble rumble
runner rustic rustle saddle safari sailor salmon saloon salute sample sandal savage scream screen
season secret seldom senior serene settle shadow shiver shovel shower shrimp shrine siesta signal
silent silver simple singer single sinner sister sizzle sleepy sleeve slogan smiles smooth sneeze
snooze soiled solace sonnet soothe sorrow spider spiral spirit splash sponge spring sprite sprout
square stable stairs staple starry starve statue steady stereo sticky stolen stones stormy strand
stream street stride strike string stripe stroll strong summer summit sundae sunken sunlit sunset
supper surfer switch tablet tailor talent tangle tassel tavern teapot temple tender tennis terror
thanks thirst thread thrill throne ticket tickle timber tingle tinsel tiptoe toilet tomato tongue
travel treble trowel tumble tundra tunnel turkey turtle twelve unless unreal unrest unseen untold
unwind uphill vacant valley vandal vanish velvet vessel violet violin vision voyage waffle waiter
wallet walnut walrus wander wanted warmth wealth weasel wicked wiggle willow window winner winter
wisdom wizard wobble wonder wooden yellow yonder zephyr zipper zombie

airline airport amateur ancient antique awesome balloon bargain bedroom bedtime believe beloved
blanket blossom boulder breathe buffalo captain caramel caravan careful central channel charmed
chicken coastal coconut comfort compass console contest cottage country courage cricket crimson
crystal darling daytime delight deserve dessert destiny diamond distant dolphin dreamer drifter
eastern eclipse emerald emotion endless eternal evening fantasy feather firefly flannel flicker
forever fortune freedom friends gallant gateway general getaway ghostly glimmer glisten glitter
goodbye granite harmony harvest haunted heading healthy heather highway holiday holster horizon
hostile hundred imagine inertia journey kingdom lantern lasting leisure leopard liberty lighter
lobster lullaby mansion mariner meander mermaid midline mineral miracle mistake monster moonlit
morning mustang mustard mystery neutral nothing nowhere oatmeal orchard outpost outside painter
panther passage patient peacock pelican perfect phantom pilgrim pioneer plaster prairie present
pretzel promise rainbow rambler rapture regular relaxed reptile respite restful restore retreat
roadway romance rooster runaway sandman sardine scandal scarlet seaside serpent shelter shimmer
silence sincere slumber someday someone sparkle special starlet starlit startle station stellar
strange sunbeam sundown sunrise surreal sweater tempest thistle thunder toaster tonight tornado
tourist trailer tremble trouble twinkle twisted unicorn vacancy vampire village vintage volcano
weather weekend welcome western whisper whistle wildcat

daydream daylight deserted desolate elephant fountain graceful hideaway homesick lakeside lemonade
lonesome midnight moonbeam mountain paradise pleasant restless roadside sentinel serenade skeleton
splendid stardust stranded stranger sunlight sunshine traveler treasure twilight wanderer

moonlight shoreline starlight
