a i

am an as at be by do go he hi if in is it me my no of oh on or ox so to up us we

ace act add age ago aid ail aim air ale all and ant any ape apt arc are arm art ash ask ate awe axe
bad bag ban bar bat bay bed bee beg bet bib bid big bin bit boa bob bog bow box boy bud bug bun bus
but buy cab can cap car cat cod cog con cot cow coy cry cub cue cup cut dab dad dam day den dew did
die dig dim dip doe dog don dot dry dub due dug duo dye ear eat ebb eel egg ego elf elk elm emu end
era err eve ewe eye fad fan far fat fed fee few fib fig fin fir fit fix flu fly foe fog for fox fry
fun fur gag gap gas gel gem get gig gin god got gum gut guy gym had ham has hat hay hem hen her hew
hey hid him hip his hit hoe hog hop hot how hub hue hug hum hut ice icy ill imp ink inn ion irk its
ivy jab jam jar jaw jay jet jig job jog jot joy jug jut keg key kid kin kit lab lad lag lap law lax
lay led leg let lid lie lip lit log lop lot low mad man map mar mat may men met mid mix mob mom moo
mop mow mud mug mum nab nag nap net new nip nod nor not now nun nut oaf oak oar oat odd ode off oil
old one opt orb ore our out owe owl own pad pal pan pat paw pay pea peg pen per pet pew pie pig pin
pit ply pod pop pot pro pry pub pun pup put rag ram ran rap rat raw ray red rib rid rig rim rip rob
rod rot row rub rue rug rum run rut rye sad sag sap sat saw say sea see set sew she shy sin sip sir
sit six ski sky sly sob sod son sow soy spa spy sty sue sum sun tab tag tan tap tar tax tea tee ten
the thy tie tin tip toe ton too top tot tow toy try tub tug two urn use van vat vet vex via vie vow
wad wag war was wax way web wed wet who why wig win wit woe wok won woo wow wry yak yam yap yes yet
yew you zap zip zoo

able aced aces ache acid acre acts adds aged ages aide aids ails aims airs airy ales ally aloe also
alto ants apes apex arch arcs area aria arms army arts asks atom aunt aura auto avid avow away awry
axed axes axis axle babe baby back bade bags bail bait bake bald bale balk ball balm band bang bank
bans barb bard bare bark barn bars base bash bask bass bath bats bawl bays bead beak beam bean bear
beat beds beef been beep beer bees beet begs bell belt bend bent best bets bias bibs bids bike bile
bill bind bins bird bite bits bled blew blip blob blog blot blow blue blur boar boas boat bobs body
bogs boil bold bolt bond bone bony book boom boon boot bore born boss both bout bowl bows boys brag
bran brat bred brew brim brow buck buds buff bugs bulb bulk bull bump bunk buns buoy burn burp bury
bush bust busy buys buzz byte cabs cafe cage cake calf call calm came camp cane cans cape caps card
care carp cars cart case cash cask cast cats cave cell cent chap char chat chef chew chin chip chop
chug chum cite city clam clan clap claw clay clip clod clog clot club clue coal coat coax code cogs
coil coin cola cold colt comb come cone cons cook cool cope copy cord core cork corn cost cots coup
cove cows cozy crab crag cram crew crib crop crow cube cubs cued cues cuff cull cult cups curb curd
cure curl cusp cute cuts dabs dads dale dame damp dams dare dark darn dart dash data date dawn days
daze dead deaf deal dean dear debt deck deed deem deep deer deft defy demo dens dent deny desk dial
dice died dies diet digs dime dine dips dire dirt disc dish disk dive dock does dogs dole doll dome
done dons doom door dorm dose dote dots dove down doze drab drag draw drew drip drop drum dual dubs
duck duct dude duel dues duet duke dull dump dune dunk duos dupe dusk dust duty dyed dyes each earl
earn ears ease east easy eats ebbs echo edge edgy edit eels eggs egos elms else emit emus ends envy
epic eras errs etch even ever eves evil ewes exam exit eyed eyes face fact fade fads fail fair fake
fall fame fang fans fare farm fast fate fats fawn faze fear feat feed feel fees feet fell felt fend
fern feud fibs figs file fill film find fine fins fire firm firs fish fist fits five fizz flag flap
flat flaw flax flea fled flee flew flex flip flit flog flop flow foal foam foes fogs foil fold folk
fond font food fool foot ford fork form fort foul four fowl foxy fray free fret frog from fuel full
fume fund furs fury fuse fuss fuzz gags gain gait gala gale game gang gape gaps garb gash gasp gate
gave gawk gaze gear gels gems gene germ gets gift gigs gill girl gist give glad glee glen glow glue
glum gnat gnaw goad goal goat gods goes gold golf gone gong good goof gore gory gosh gown grab gram
gray grew grey grid grim grin grip grit grow grub gulf gull gulp gums guru gush gust guts guys gyms
hack hail hair half hall halo halt hams hand hang hard hare harm harp hate hats haul have hawk haze
hazy head heal heap hear heat heed heel heir held helm help hemp hems hens herb herd here hero hers
hews hide high hike hill hilt hint hips hire hiss hits hive hoax hoes hogs hold hole holy home hone
honk hood hoof hook hoop hoot hope hops horn hose host hour howl hubs hues huge hugs hulk hull hump
hums hung hunk hunt hurl hurt hush husk huts hymn hype iced ices icon idea idle idly idol imps inch
inks inky inns into ions iris irks iron isle itch item jabs jack jade jail jams jars jaws jays jazz
jeep jeer jerk jest jets jigs jilt jinx jobs jogs join joke jolt jots jowl joys judo jugs jump junk
jury just juts kale keel keen keep kegs kelp kept keys kick kids kiln kilt kind king kink kiss kite
kits kiwi knee knew knit knob knot know labs lace lack lacy lads lady lags laid lair lake lamb lamp
land lane laps lard lark lash lass last late lava lawn laws lays laze lazy lead leaf leak lean leap
leer left legs lend lens lent less lets liar lice lick lids lied lies life lift like lily limb lime
limp line link lint lion lips lisp list live load loaf loan lobe lock loft logo logs loin loll lone
long look loom loon loop loot lope lops lord lore lose loss lost lots loud love lows luck lull lump
lung lure lurk lush lute lynx mace made maid mail maim main make male mall malt mane mans many maps
mare mark mars mart mash mask mass mast mate math mats maze meal mean meat meek meet meld melt memo
mend menu meow mere mesh mess mice mild mile milk mill mime mind mine mink mint miss mist mite mitt
moan moat mobs mock mode mold mole molt moms monk mood moon moor moos mope mops more moss most moth
move mows much muck mugs mule mull mums muse mush musk must mute mutt myth nabs nags nail name nape
naps navy near neat neck need neon nerd nest nets news newt next nice nick nine nips node nods none
nook noon norm nose nosy note noun numb nuns nuts oafs oaks oars oath oats obey oboe odds odes odor
ogle ogre oils oily okay omen omit once ones only onto ooze opal open opts oral orbs ores ours oust
oval oven over owed owes owls owns oxen pace pack pact pads page paid pail pain pair pale palm pals
pane pang pans pant pare park part pass past path pats pave pawn paws pays peak peal pear peas peat
peck peek peel peep peer pegs pelt pens perk pest pets pews pick pier pies pigs pike pile pill pine
pink pins pint pipe pits pity plan play plea plod plop plot plow ploy plug plum plus pods poem poet
poke pole poll polo pond pony pool poor pope pops pore pork port pose posh post pots pour pout pray
prey prim prod prop pros prow pubs puck puff pull pulp puma pump puns punt puny pups pure purr push
puts quip quit quiz race rack raft rage rags raid rail rain rake ramp rams rang rank rant raps rare
rash rasp rate rats rave rays raze read real reap rear reds reed reef reek reel rein rely rent rest
ribs rice rich ride rift rigs rile rims rind ring rink riot ripe rips rise risk rite road roam roar
robe robs rock rode rods role roll romp roof rook room root rope rose rosy rots rout rove rows rubs
ruby rude rued rues rugs ruin rule rump rung runs runt ruse rush rust ruts sack safe saga sage sags
said sail sake sale salt same sand sane sang sank saps sash save saws says scam scan scar seal seam
sear seas seat sect seed seek seem seen seep sees self sell send sent sets sewn sews shed shin ship
shod shoe shop shot show shun shut sick side sift sigh sign silk sill silo silt sing sink sins sips
sirs site sits size skid skim skin skip skis slab slam slap slat slaw slay sled slid slim slip slit
slop slot slow slug slum slur smog smug snag snap snip snob snow snub snug soak soap soar sobs sock
soda sods sofa soft soil sold sole solo some song sons soon soot sore sort soul soup sour sown sows
span spar spas spew spin spit spot spud spun spur stab stag star stay stem step stew stir stop stow
stub stud stun such sued sues suit sulk sums sung sunk suns sure surf swab swam swan swap swat sway
swig swim swum tabs tack taco tags tail take tale talk tall tame tamp tank tans tape taps tars tart
task taut taxi teak teal team tear teas teed teem teen tees tell tend tens tent term test text than
that thaw thee them then they thin this thud thus tick tide tidy tied tier ties tile till tilt time
tins tint tiny tips tire toad toes tofu toga toil told toll tomb tome tone tons took tool toot tops
tore torn toss tote tots tour tout town tows toys tram trap tray tree trek trim trio trip trod trot
true tuba tube tubs tuck tuft tugs tuna tune turf turn tusk twig twin twos type ugly undo unit upon
urge urns used user uses vain vans vary vase vast vats veal veer veil vein vent verb very vest veto
vets vial vice vied vies view vile vine visa void volt vote vows wade wads waft wage wags waif wail
wait wake walk wall wand wane want ward ware warm warn warp wars wart wary wash wasp watt wave wavy
waxy ways weak wean wear webs weds weed week weep weld well welt went wept were west what when whim
whip whir whom wick wide wife wigs wild will wilt wily wind wine wing wink wins wipe wire wiry wise
wish wisp with wits woes woke woks wolf wood wool woos word wore work worm worn wove wrap wren yaks
yams yank yaps yard yarn yawn year yell yelp yews yoga yoke yolk your zany zaps zeal zero zest zinc
zips zone zoom zoos

abbey abbot abide abode about above abyss ached aches acids acorn acres acted actor acute adage
adapt added adept admit adopt adore adorn adult after again agent agile aging agony agree ahead
aided aides ailed aimed aired aisle alarm album alert alibi alien align alike alive alley allot
allow alloy aloes aloft alone along aloof aloud altar alter altos amass amaze amber amble amend
among ample amuse angel anger angle angry ankle annex annoy anvil apart apple apply apron arced
areas arena argue arias armed armor aroma arose array arrow ashes aside asked askew asset atlas
atoms attic audio audit aunts auras autos avail avert avoid avows await awake award aware awful
awoke axles babes backs bacon badge badly bagel baggy bails baits baked baker bakes baled bales
balks balls balms balmy bands bangs banjo banks barbs bards bared barer bares barge barks barns
baron based bases basic basil basin basis basks baste batch bathe baths baton bawls bayed beach
beads beaks beams beans beard bears beast beats beeps beers beets began begin begun being belch
bells belly below belts bench bends beret berry berth biked biker bikes bills binds birch birds
birth bison bites black blade blame bland blank blare blast blaze bleak bleat bleed blend bless
blimp blind blink blips bliss blitz bloat blobs block blogs blond blood bloom blots blown blows
bluer blues bluff blunt blurb blurs blurt blush board boars boast boats boils bolts bonds boned
bones bonus books booms boons boost booth boots bored bores bossy botch bough bound bouts bowed
bowel bowls boxed boxer boxes brace brags braid brain brake brand brass brats brave brawl brawn
bread break breed brews briar bribe brick bride brief brims brine bring brink brisk broad broil
broke brood brook broom broth brown brows brush brute bucks buddy budge buffs buggy bugle build
built bulbs bulge bulks bulky bulls bully bumps bumpy bunch bunks bunny buoys burly burns burnt
burps burst buses bushy busts buyer bytes cabin cable cache cacti cadet cafes caged cages caked
cakes calls calms camel cameo camps canal candy caned canes canoe caper capes carat cards cared
cares cargo carol carry carts carve cased cases casks casts catch cause caved caves cease cedar
cello cells cents chafe chain chair chalk champ chant chaos chaps charm chars chart chase chasm
chats cheap cheat check cheek cheer chefs chess chest chews chewy chick chide chief child chili
chill chime chimp china chins chips chirp choir choke chomp chops chord chore chose chuck chugs
chums chunk churn chute cider cigar cited cites civic civil claim clamp clams clang clank clans
claps clash clasp class claws clays clean clear clerk click cliff climb cling clink clips cloak
clock clods clogs clone close cloth clots cloud clove clown clubs clues clump clung coach coals
coast coats cobra cocoa coded codes coils coins colas colds colon color colts combs comes comet
comic comma condo cones cooks cools coped copes coral cords cores corks corny costs couch cough
could count coups court cover coves covet crabs crack craft crags cramp crams crane crank crash
crate crave crawl craze crazy creak cream creed creek creep crepe crept crest crews cribs cried
cries crime crimp crisp croak crook croon crops cross crowd crown crows crude cruel crumb crush
crust crypt cubed cubes cuffs cuing culls cults curbs curds cured cures curls curly curse curve
cusps cuter cycle daddy daily dairy daisy dales dames dance dared dares darns darts dated dates
daunt dawns dazed dazes deals dealt deans death debit debts debut decal decay decks decoy deeds
deems defer deity delay delta delve demon demos denim dense dents depot depth desks deter devil
dials diary diced dices diets digit dimes dimly dined diner dines dingy dirge dirty disco discs
disks ditch dived diver dives dizzy docks dodge doing doled doles dolls domes donor donut dooms
doors dorms dosed doses doted dotes doubt dough douse doves dowel downs dozed dozen dozes draft
drags drain drake drama drank drape drawl drawn draws dread dream dress dried drier drift drill
drink drips drive drone drool droop drops drove drown drums drunk ducks ducts dudes duels duets
dukes dulls dumps dunce dunes dunks duped dupes dusts dusty dwarf dwell dwelt dying eager eagle
earls early earns earth eased easel eases eaten eater ebbed edged edges edits eerie egged eight
eject elbow elder elect elite elope elude elves email embed emits empty enact ended endow enemy
enjoy ensue enter entry epics epoch equal equip erase erect erode erred error erupt essay ether
evade evens event every evict evils evoke exact exalt exams excel exert exile exist exits expel
extra exude fable faced faces facet facts faded fades fails faint fairs fairy faith faked faker
fakes falls false fancy fangs fared fares farms fatal fates fatty fault favor fawns fazed fazes
fears feast feats feeds feels feign felon fence fends ferns ferry fetch feuds fever fewer fiber
field fiend fiery fifth fifty fight filed files fills films filth final finch finds fined finer
fines fired fires first fishy fists fives fixed fixer fixes fjord flags flail flair flake flaky
flame flank flaps flare flash flask flats flaws fleas fleck flees fleet flesh flick flier flies
fling flint flips flirt flits float flock flogs flood floor flops floss flour flout flown flows
fluff fluid fluke flung flunk flush flute flyer foals foams foamy focus foggy foils folds folks
folly fonts foods fools foray force fords forge forks forms forth forts forty forum fouls found
fours fowls foxes foyer frail frame frank fraud frays freak freed frees fresh frets friar fried
fries frill frisk frock frogs frond front frost froth frown froze fruit fudge fuels fully fumed
fumes funds fungi funny furry fused fuses fussy fuzzy gable gains gaits galas gales gamed games
gangs gaped gapes garbs gasps gates gaudy gauge gaunt gavel gawks gazed gazes gears gecko geese
genes genie genre germs ghost ghoul giant giddy gifts gills girls girth given giver gives glade
gland glare glass glaze gleam glean glens glide glint gloat globe gloom glory gloss glove glows
glued glues gnats gnaws gnome goads goals goats going golfs gongs goods goofs goofy goose gored
gores gorge gouge gourd gowns grabs grace grade graft grain grams grand grant grape graph grasp
grass grate grave gravy graze great green greet grids grief grill grime grimy grind grins gripe
grips grits groan groom gross group grove growl grown grows grubs gruel gruff grunt guard guess
guest guide guild guilt guise gulfs gulls gully gulps gurus gusts habit hacks hails hairs hairy
halls halos halts hands handy hangs happy hardy hares harms harps harsh haste hasty hatch hated
hates hauls haunt haven havoc hawks hazel hazes heads heals heaps heard hears heart heats heave
heavy hedge heeds heels hefty heirs heist hello helms helps hence herbs herds heron hewed hides
highs hiked hiker hikes hills hilly hilts hinge hints hippo hired hires hitch hives hoard hobby
hoist holds holed holes holly homes honed hones honey honks honor hoods hooks hoops hoots hoped
hopes horde horns horse hosed hoses hosts hotel hound hours house hovel hover howls huger hulks
hulls human humid humor humps hunch hunks hunts hurls hurry hurts husks husky hutch hyena hymns
hyped hypes icier icing icons ideal ideas idiom idled idles idols igloo image imply incur index
inept infer inked inlet inner input irate irked irons irony isles issue itchy items ivies ivory
jacks jades jails jaunt jeans jeeps jeers jelly jerks jests jewel jilts joins joint joked joker
jokes jolly jolts joust jowls judge juice juicy jumbo jumps jumpy junks juror karma kayak kebab
keels keeps kicks kilns kilts kinds kings kinks kiosk kites kitty kiwis knack knead kneel knees
knelt knife knits knobs knock knoll knots known knows koala label labor laced laces lacks ladle
lairs lakes lambs lamps lance lands lanes lanky lapel lapse large larks larva laser lasso lasts
latch later laugh lawns layer lazed leads leafy leaks leaky leans leaps leapt learn lease leash
least leave ledge leech leers legal lemon lemur lends level lever liars licks lifts light liked
likes lilac limbo limbs limes limit limps lined linen liner lines links lions lisps lists liter
lived liver lives livid llama loads loafs loans lobby lobes local locks lodge lofts lofty logic
logos loins lolls loner longs looks looms loons loops loose loots loped lords loser loses lotus
lousy loved lover loves lower lowly loyal lucky lulls lumps lumpy lunar lunch lunge lurch lured
lures lurks lutes lying lyric macaw maces madam madly magic maids mails maims mains major maker
makes males malls malts manes mango mania manly manor maple march mares marks marry marsh marts
masks mason masts match mated mates maybe mayor mazes meals mealy means meant meats meaty medal
media medic meets melds melon melts memos mends menus meows mercy merge merit merry messy metal
meter midst might miles milks milky mills mimed mimes mimic mince minds mined miner mines minks
minor mints minus mirth miser mists misty mites mitts mixed mixer mixes mixup moans moats mocks
model modem modes moist molar molds moldy moles molts mommy money monks month moods moody mooed
moons moors moose moped mopes moral morse mossy motel moths motif motor motto mound mount mourn
mouse mouth moved mover moves movie mowed mower mucks muddy mulch mules mulls mummy munch mural
murky mused muses mushy music musks musts musty muted mutes mutts myths nacho nails naive named
names nanny napes nasty naval nears necks needs needy nerds nerve nests never newer newly newts
nicer niche nicks niece nifty night nines ninja ninth noble nodes noise noisy nomad nooks noons
noose norms north nosed noses notch noted notes nouns novel nudge numbs nurse nutty nylon nymph
oasis oaths obeys oboes occur ocean odder oddly odors offer often ogled ogles ogres oiled older
olive omens omits onion onset oozed oozes opals opens opera opted orbit order organ other otter
ought ounce ousts outer ovals ovens owing owned owner oxide ozone paced paces packs pacts paged
pager pages pails pains paint pairs paled paler pales palms panda panel panes pangs panic pansy
pants paper pared pares parka parks parse parts party pasta paste pasts patch paths patio patty
pause paved paves pawed pawns payer peace peach peaks peals pearl pears pecan pecks pedal peeks
peels peeps peers pelts penny perch peril perks perky pests petal petty phase phone photo piano
picks picky piece piers pikes piled piles pills pilot pinch pined pines pinks pints piped piper
pipes pitch pivot pixel pixie pizza place plaid plain plane plank plans plant plate plays plaza
plead pleas pleat plied plies plods plops plots plows ploys pluck plugs plumb plume plump plums
plush poach poems poets point poise poked poker pokes polar poles polka polls ponds pools popes
poppy porch pored pores ports posed poses posts pouch pound pours pouts power prank prawn prays
preen press preys price prick pride pried pries prime print prior prism prize probe prods prong
proof props prose proud prove prowl prows prude prune psalm pucks puffs pulls pulps pulse pumas
pumps punch punts pupil puppy purer purge purrs purse pushy putty quack quail quake qualm quart
queen quell query quest queue quick quiet quill quilt quips quirk quite quits quota quote rabbi
raced racer races racks radar radii radio rafts raged rages raids rails rains rainy raise raked
rakes rally ramps ranch range ranks rants rapid rarer rasps rated rates ratio raved raven raves
razed razes razor reach react reads ready realm reaps rears rebel recap recur reeds reefs reeks
reels refer regal reign reins relax relay relic renew rents repay repel reply rerun reset resin
rests retry revel rhyme rider rides ridge rifle rifts right rigid riled riles rinds rings rinks
rinse riots ripen riper risen rises risks risky rites rival river rivet roach roads roams roars
roast robed robes robin robot rocks rocky rodeo rogue roles rolls romps roofs rooks rooms roomy
roost roots roped ropes roses rotor rough round rouse route routs roved rover roves rowdy rowed
rower royal ruder ruing ruins ruled ruler rules rumor rumps rungs runny runts rural ruses rusts
rusty saber sacks sadly safer sagas sages sails saint sakes salad sales salon salsa salts salty
salve sands sandy saner satin sauce saucy sauna saved saver saves savor sawed scald scale scalp
scams scans scant scare scarf scars scary scene scent scoff scold scone scoop scoot scope score
scorn scour scout scowl scrap screw scrub scuff seals seams sears seats sects sedan seeds seedy
seeks seems seeps seize sells sends sense serve seven sever sewed sewer shack shade shady shaft
shake shaky shall shame shape shard share shark sharp shave shawl sheaf shear sheds sheen sheep
sheer sheet shelf shell shier shift shine shins shiny ships shirk shirt shoal shock shoes shone
shook shoot shops shore short shots shout shove shown shows showy shred shrew shrub shrug shuns
shunt shuts shyly sided sides siege sieve sifts sighs sight signs silky sills silly silos since
sinew singe sings sinks siren sites sixes sixth sixty sized sizes skate skids skied skier skies
skiff skill skims skins skips skirt skulk skull skunk slabs slack slain slams slang slant slaps
slash slate slats slaws slays sleds sleek sleep sleet slept slice slick slide slier slime slims
slimy sling slink slips slits slope slops slosh sloth slots slows slugs slump slums slung slurp
slurs slush smack small smart smash smear smell smile smirk smith smock smoke smoky snack snags
snail snake snaps snare snarl sneak sneer sniff snipe snips snobs snoop snore snort snout snows
snowy snubs snuff soaks soaps soapy soars sober socks sodas sofas soggy soils solar soles solid
solos solve songs sorer sores sorry sorts souls sound soups sours south sowed space spade spans
spare spark spars spasm spawn speak spear speck speed spell spend spent spews spice spicy spied
spies spike spiky spill spilt spine spins spire spite spits split spoil spoke spoof spook spoon
spore sport spots spout spray spree sprig spuds spurn spurs spurt squad squat squid stabs stack
staff stage stags stain stair stake stale stalk stall stamp stand stank stare stark stars start
stash state stays stead steak steal steam steed steel steep steer stems steps stern stews stick
sties stiff still stilt sting stink stint stirs stock stoke stole stomp stone stony stood stool
stoop stops store stork storm story stout stove stows strap straw stray strip strum strut stubs
stuck studs study stuff stump stung stuns stunt style suede sugar suing suite suits sulks sunny
super surer surfs surge surly swabs swamp swans swaps swarm swats sways swear sweat sweep sweet
swell swept swift swigs swims swine swing swipe swirl swish swoon swoop sword swore sworn swung
syrup tabby table taboo tacks tacos tails taint taken taker takes tales talks tally talon tamed
tamer tames tamps tango tangy tanks taped taper tapes tardy tarot tarts tasks taste tasty taunt
taxed taxes taxis teach teams tears tease teddy teems teens teeth tells tempo tempt tends tenor
tense tenth tents tepid terms terse tests texts thank thaws theft their theme there these thick
thief thigh thing think thins third thorn those three threw throb throw thuds thumb thump thyme
tiara ticks tidal tides tiers tiger tight tiled tiles tills tilts timed timer times timid tinge
tints tipsy tired tires title toads toast today togas toils token tolls tombs tomes toned tones
tonic tools tooth toots topaz topic torch torso total toted totem totes touch tough tours touts
towed towel tower towns toxic toxin toyed trace track tract trade trail train trait tramp trams
traps trash trawl trays tread treat trees treks trend trial tribe trick tried tries trill trims
trios trips troll troop trots trout truce truck truer truly trump trunk trust truth tubas tubes
tucks tufts tulip tummy tuned tuner tunes tunic turns tusks tutor twang tweak tweed tweet twice
twigs twine twins twirl twist tying typed types udder uncle under undid undue unfit unify union
unite units unity untie until unzip upper upset urban urged urges usage users usher using usual
usurp utter vague valet valid valor value valve vapor vases vault veers veils veins venom vents
venue verbs verge verse vests vexed vexes vials vicar vices video views vigil vigor villa vines
vinyl viola viper virus visas visit visor vista vital vivid vixen vocal vodka vogue voice voids
volts voted voter votes vouch vowed vowel vying wacky waded wader wades wafer wafts waged wager
wages wagon waifs wails waist waits waive waked waken wakes walks walls waltz wands waned wanes
wants wards wares warms warns warps warts wasps waste watch water watts waved waver waves waxed
waxes weans wears weary weave wedge weeds weeks weeps weigh weird welds wells welts whack whale
wharf wheat wheel where which whiff while whims whine whips whirl whirs whisk white whole whose
wicks widen wider widow width wield wills wilts wince winch winds windy wines wings winks wiped
wiper wipes wired wires wiser wisps witch witty wives woken woman women woods woody wooed words
wordy works world worms worry worse worst worth would wound woven wraps wrath wreak wreck wrens
wrest wring wrist write wrong wrote wrung yacht yanks yards yarns yawns yearn years yeast yells
yelps yield yodel yoked yokes yolks young yours youth yummy zebra zeros zests zesty zoned zones
zooms

abacus abbeys abbots abided abides ablest abodes abroad absent absurd accent accept access accord
accuse aching acorns acquit across acting action active actors actual adages adapts adding adhere
adjust admire admits adopts adored adores adorns adrift adults advent adverb advice advise affair
affect affirm afford afloat afraid agency agenda agents agreed agrees aiding ailing aiming airing
aisles alarms albums alerts alibis aliens alight aligns allege alleys allies allots allows alloys
allure almond almost alpaca altars alters always amazed amazes ambled ambles ambush amends amidst
amoeba amount amulet amused amuses anchor angels angers angled angles animal ankles anklet annoys
annual answer anthem antler anvils anyhow anyone anyway apathy apexes appeal appear append apples
aprons arcade arcane arched archer arches arcing ardent ardour arenas argued argues armada armful
armies arming armors armpit aromas around arrays arrest arrive arrows artery artist ascend ascent
ashore asking asleep aspect aspire assent assert assess assets assign assist assume assure asthma
astray asylum attach attack attain attend attest attics attire auburn audios audits august author
autumn avails avenge avenue averts aviary avoids avowed awaits awaken awards awhile awning babble
babies baboon backed backup badged badger badges baffle bagels bagged bailed baited bakers bakery
baking balder baling balked ballad ballet ballot bamboo banana banded bandit banged banish banjos
banked banker banned banner banter barber barely barest barged barges baring barked barley barons
barred barrel barren barter bashed bashes basils basing basins basked basket basses basted bastes
bathed bathes batons batted batter battle bauble bawled baying bazaar beacon beaded beaker beamed
beards beasts beaten beauty beaver became beckon become bedbug beeped beetle befall before beggar
begged begins behalf behave behind behold belief bellow belong belted bemoan berets berths beside
bestow betray better beware beyond biased biases bicker bidder bigger bikers biking bikini billed
binary binder biopsy bishop bisons biting bitten bitter blacks blades blamed blames blanks blared
blares blasts blazed blazer blazes bleach bleats bleeds blends blight blimps blinds blinks blithe
bloats blocks blonds bloody blooms blouse blower bluest bluffs blurbs blurry blurts boards boasts
boated bobbed bobbin bobcat bodice bodies boiled boiler bolder boldly bolted bonded boning bonnet
booked boomed boosts booted booths border boring borrow bossed bosses botany bother bottle bottom
boughs bought bounce bouncy bounds bounty bowels bowing bowled bowler boxcar boxers boxing braced
braces braids brains brainy braked brakes branch brands brandy braved braver braves brawls breach
breaks breath breeds breeze breezy brewed brewer briars bribed bribes bricks bridal brides bridge
bridle briefs bright brines brings brinks broach broils broken broker bronze brooch broods brooks
brooms browns browse bruise brunch brutal brutes bubble bubbly bucked bucket buckle budded budged
budges budget buffed buffer buffet bugged bugler bugles builds bulged bulges bulked bumped bumper
bundle bungle bunked bunker buoyed burden bureau burger burial buried buries burlap burned burner
burped burrow bursts bushel bushes busier busted bustle butler butted butter button buyers buying
buzzed buzzer buzzes bypass cabins cabled cables caches cackle cactus cadets caging caking called
caller calmed calmer calmly calves camels cameos camera camped camper campus canals canary cancel
candid candle canine caning canned cannon cannot canoes canopy canter canvas canyon capers capped
carats carbon carded career caress caring carols carpet carrot carted carton carved carver carves
cashed cashew casing casino casket castle casual catchy cattle caught caused causes cavern caving
cavity ceased ceases cedars celery cellar cellos cement censor census center centre cereal chafed
chafes chains chairs chalks champs chance change chants chapel charge charms charts chased chases
chasms chatty cheats checks cheeks cheeky cheers cheery cheese cheesy cherry cherub chests chewed
chicks chided chides chiefs chilis chills chilly chimed chimes chimps chirps chisel choice choirs
choked chokes chomps choose choppy chords chores chorus chosen chrome chubby chucks chunks chunky
church churns chutes cigars cinder cinema cipher circle circus cities citing citrus claims clammy
clamps clangs clanks clasps classy clause clawed cleans clears cleave clench clergy clerks clever
cliche clicks client cliffs climax climbs clinch clings clinic clinks clique cloaks clocks cloned
clones closed closer closes closet clothe cloths clouds cloudy clover cloves clowns clumps clumsy
clutch coarse coasts coated coaxed coaxes cobalt cobble cobras cobweb cocoon coding coerce coffee
coffin coiled coined colder coldly collar collie colons colony colors colour column combat combed
comedy comets comics coming commas commit common compel comply concur condor condos confer conned
consul convex convey convoy cooked cooker cookie cooled cooler copied copier copies coping copper
corals corked corner cornet corral corset cosmic cosmos costly cotton cougar coughs counts county
couple coupon course courts cousin covers covert covets coward cowboy coyote cozier cracks cradle
crafts crafty cramps craned cranes cranks cranky crated crater crates cravat craved craves crawls
crayon crazes creaks creaky creams creamy crease create credit creeds creeks creeps creepy crepes
crests crimes crimps cringe crisis crispy critic croaks crocus crooks croons crouch crowds crowed
crowns cruder cruise crumbs crunch crusts crusty crutch crying crypts cubing cuckoo cuddle cuddly
cuffed culled cupful curbed curdle curfew curing curled cursed curses cursor curtsy curved curves
custom cutest cutlet cutter cycled cycles cymbal dabbed dabble dagger dainty damage dammed dampen
damper damsel danced dancer dances danger dangle dapper daring darken darker darkly darned darted
dashed dashes dating daunts dawdle dawned dazing dazzle deacon deadly deafen dealer dearer dearly
deaths debate debits debris debtor debuts decade decals decays deceit decent decide decked decode
decoys decree deduce deduct deemed deepen deeper deeply deface defeat defect defend defers defied
defies define deform deftly defuse degree delays delete deltas delude deluge deluxe delved delves
demand demise demons denial denied denies denims denote denser dental dented depart depend depict
deploy deport depose depots depths deputy derail derive desert design desire desist despot detach
detail detain detect deters detest detour device devils devise devote devour devout dialed diaper
dicing diesel dieted differ digest digger digits dilate dilute dimmer dimple diners dinghy dining
dinner dipped dipper direct dirges disarm discos dished dishes dismal dismay disown dispel divers
divert divide divine diving docked doctor dodged dodges doling dollar dollop domain domino donate
donkey donned donors donuts doodle doomed dosage dosing doting dotted double doubly doubts doused
douses dowels downed dozens dozing drafts dragon drains drakes dramas draped drapes drawer drawls
dreads dreams dreamy dreary dredge drench driest drifts drills drinks drivel driven driver drives
droned drones drools droops drowns drowsy drudge dryers dubbed ducked dueled dulled duller dumped
dunces dunked duping duplex during dusted duster duties dwarfs dwells dyeing dynamo eagles earful
earned earner earthy earwig easels easier easily easing eaters eatery eating ebbing echoed echoes
edging edited editor effect effort egging eggnog eighth eights eighty either ejects elapse elbows
elders eldest elects eleven eloped elopes eluded eludes emails embark embeds emblem embody emboss
embryo emerge empire employ enable enacts enamel encase encode encore ending endows endure energy
engage engine engulf enigma enjoys enlist enough enrage enrich enroll ensued ensues ensure entail
enters entice entire entity entree envied envies enzyme equals equate equips equity erased eraser
erases erects eroded erodes errand erring errors erupts escape escort essays estate esteem etched
etches evaded evades evened evenly events evicts evoked evokes evolve exalts exceed excels except
excess excite excuse exempt exerts exhale exhort exiled exiles exists exited exotic expand expect
expels expend expert expire export expose extend extent extras exuded exudes eyeful eyeing eyelid
fables fabric facade facets facial facing factor fading failed faints fairer fairly fakest faking
falcon fallen fallow falter family famine famous fanned faring farmed farmer fasten faster father
fathom fatten fatter faucet faults faulty favors fawned fazing feared feasts feeble feeder feeler
feigns feisty feline fellow felons felony female fenced fences fended fender fennel ferret fervor
fester feuded fevers fewest fiasco fibbed fibers fickle fiddle fidget fields fiends fierce fiesta
fights figure filing filled filler fillet filmed filter filthy finale finals finder finely finest
finger fining finish finite firing firmer firmly fiscal fished fisher fishes fitted fitter fixing
fizzed fizzes fizzle fjords flabby flails flairs flaked flakes flamed flames flange flanks flared
flares flashy flasks flatly flaunt flavor flecks fleece fleets flexed flexes flicks fliers flight
flimsy flinch flings flints flirts floats flocks floods floors floppy floral flouts flowed flower
fluent fluffs fluffy fluids flukes flunks flurry flutes flyers flying foamed fodder fogged foiled
folded folder follow fonder fondly fooled forage forays forbid forced forces forded forest forged
forger forges forget forgot forked formal format formed former forums fossil foster fought fouled
founds fourth foyers fracas framed frames frauds freaks freely freeze frenzy fresco friars fridge
friend fright frigid frills frilly fringe frisks frisky frocks frolic fronds fronts frosts frosty
frothy frowns frozen frugal fruits fruity frying fudges fueled fuller fumble fuming funded fungus
funnel furies furrow fusing fusion fussed fusses futile future gables gadget gagged gaggle gained
galaxy galley gallon gallop gamble gaming gander gaping gapped garage garden gargle garlic garner
garnet garter gashed gashes gasket gasped gather gauged gauges gavels gawked gazebo gazing geared
geckos gelled gender genies genius genres gentle gently gerbil geyser ghosts ghouls giants gifted
giggle ginger girder girdle girths givers giving glades gladly glance glands glared glares glazed
glazes gleams gleans glided glider glides glints glitch gloats global globes glooms gloomy glossy
gloves glowed gluing gnawed gnomes goaded gobble goblet goblin goggle golden golfed golfer goofed
gopher gorged gorges goring gospel gossip gotten gouged gouges gourds govern graced graces graded
grader grades grafts grains granny grants grapes graphs grasps grassy grated grater grates gravel
graves grazed grazes grease greasy greedy greens greets grieve grille grills grimes grinds griped
gripes gritty groans grocer grooms groove groovy grotto grouch ground groups grouse grovel groves
grower growls growth grubby grudge gruels grumpy grunts guards guests guided guides guilds guilts
guilty guises guitar gulped gurgle gushed gushes gusted gutted gutter guzzle habits hacked hacker
haggle hailed halted halves hamlet hammer hamper handed handle hangar hanger happen harass harbor
harden harder hardly harmed harped hassle hasten hastes hating hatred hauled haunts havens having
hazard hazels hazier headed header healed healer health heaped hearth hearts hearty heated heater
heaved heaven heaves heckle hectic hedged hedges heeded heeled heifer height heists helium hellos
helmet helped helper hemmed herald herbal herded hermit heroes heroic herons hewing hiccup hidden
hiding higher highly hijack hikers hiking hinder hinged hinges hinted hippos hiring hissed hisses
hoards hoarse hoaxed hoaxes hobble hockey hoists holder holier holing holler hollow homage homely
honest honing honked honors honour hooded hoodie hooked hooray hooted hooves hoping hopped hordes
horned hornet horror horses hosing hosted hostel hotels hotter hounds hourly housed houses hovels
hovers howled hubcap huddle hugest hugged hulked humane humans humble hummed humors hunger hungry
hunted hunter hurdle hurled hurray hurtle hushed hushes hustle hybrid hyenas hyphen hyping icicle
iciest icings ideals idioms idling igloos ignite ignore iguana imaged images immune impact impair
impala impart impede import impose impure inched inches incite income incurs indeed indent indigo
indoor induce infant infect infers infest influx inform infuse inhale inject injure injury inking
inland inlets inmate innate inputs insane insect insert inside insist instep insult insure intact
intake intend intent intern invade invent invert invest invite invoke inward iodine irises irking
ironed island issued issues itched itches itself jabbed jackal jacket jagged jailed jailer jammed
jangle jargon jarred jaunts jaunty jeered jerked jersey jested jester jetted jewels jigsaw jilted
jingle jinxed jinxes jockey jogged jogger joined joints jokers joking jolted jostle jotted jousts
jovial joyful joyous judged judges juggle juiced juices jumble jumped jumper jungle junior junked
juries jurors jutted karate karmas kayaks kebabs keeled keener keenly keeper kennel kernel kettle
kicked kidded kidnap kidney kimono kinder kindle kindly kiosks kissed kisses kitten knacks kneads
kneels knight knives knocks knolls knotty koalas labels labors lacing lacked lackey ladder ladies
ladled ladles lagged lagoon lament lamest lancer lances landed lapels lapped lapsed lapses laptop
larder larger larvae lasers lashed lashes lasses lassos lasted lately latest lather latter laughs
launch laurel lavish lawful lawyer layers laying layout lazier lazily lazing leader league leaked
leaned leaner leaped learns leased leases leaves ledger ledges leered legacy legend legion legume
lemons lemurs length lenses lentil lessen lesser lesson lethal letter levels levers liable lichen
licked lifted lights likely liking lilacs lilies limber limits limped linear liners linger lining
linked lintel liquid liquor lisped listed listen liters litter little lively livers living lizard
llamas loaded loader loafed loafer loaned loathe loaves locale locals locate locked locker locket
locust lodged lodger lodges lofted logged logger logics loiter lolled lonely longed longer looked
loomed looped loosed loosen looser looses looted loping lopped losers losing losses lotion louder
loudly lounge lovely lovers loving lowers lowest lulled lumber lumped lunged lunges luring lurked
luster luxury lynxes lyrics macaws madame madams madder maggot magnet magpie maiden mailed maimed
mainly majors makers makeup making malady malice mallet mammal manage manger mangle mangos maniac
manias manned manner manors mantel mantle manual manure maples mapped marble margin marina marine
marked marker market maroon marred marrow martyr marvel mascot mashed masher mashes masked masons
massed masses master mating matrix matron matter mature mayhem mayors meadow meager meaner medals
meddle median medics medium medley meeker meekly melded mellow melody melons melted member memoir
memory menace mended mental mentor meowed merely merged merger merges merits meshed meshes messed
messes metals meteor meters method metric midday middle mighty milder mildew mildly milked milled
miller millet mimics miming minced minces minded miners mingle mining minnow minors minted minute
mirage mirror misers misery misfit mishap mislay missed misses misted mister misuse mitten mixers
mixing mixups moaned mobbed mobile mocked models modems modern modest modify module molars molded
molted molten moment monkey months mooing moored moping mopped morale morals morsel mortal mortar
mosaic mosque mostly motels mother motifs motion motive motley motors mottos mounds mounts mourns
mouths movers movies moving mowers mowing muddle muffin muffle mugged mulled mumble murals murmur
muscle museum mushes musing musket mussel muster mutant mutate muting mutiny mutter mutton mutual
muzzle myriad myself mystic nabbed nachos nagged nailed namely naming napkin napped narrow nation
native nature nausea navies nearby neared nearer nearly neater neatly nebula nectar needed needle
negate nephew nerves nested nestle netted nettle neuron newest nibble nicely nicest niches nicked
nickel nieces nights nimble ninety ninjas nipped nobler nobody nodded noises nomads noodle nooses
normal nosing notice notify noting notion nougat novels novice nozzle nuance nudged nudges nugget
numbed number nursed nurses nutmeg nuzzle nylons nymphs obeyed object oblige oblong obsess obtain
occupy occurs oceans octane octave oddest oddity offend offers office offset ogling oilier oiling
oldest olives omelet onions online onsets onward oozing opaque opened opener openly operas oppose
opting option oracle orange orator orbits orchid ordain ordeal orders organs orient origin oriole
ornate orphan osprey others otters ounces ousted outage outcry outfit outing outlaw outlet output
outrun outset outwit overly owners owning oxides oxygen oyster pacify pacing packed packet padded
paddle paging pagoda pained paints paired palace palate palest paling pallet palmed pamper pandas
panels panics panted pantry papaya papers parade parcel pardon parent paring parish parkas parked
parlor parody parole parrot parsed parses parson parted partly passed passes pastas pasted pastel
pastes pastor pastry patchy patent patios patrol patron patted patter pauper paused pauses paving
pawing pawned paying payoff peaked pealed peanut pearls pebble pecans pecked pedals peddle pedlar
peeked peeled peeler peeped peered pegged pellet pelted pencil penned people pepper perils period
perish perked permit person peruse pester pestle petals petite petrol petted pewter phased phases
phobia phoned phones photos phrase pianos picked picket pickle pickup picnic pieced pieces pigeon
piglet piling pillar pillow pilots pimple pincer pining pinker pinned pipers piping piracy pirate
pistol piston pitied pities pitted pivots pixels pixies pizzas placed places placid plague plaids
plains planed planes planet planks plants plaque plasma plated plates played player plazas pleads
please pleats pledge plenty pliers plight plough plowed plucks plucky plumbs plumes plunge plural
plying pocket podium poetic poetry points poised poises poison pokers poking police policy polish
polite polkas polled pollen poncho ponder ponies poodle pooled poorer poorly poplar popped poring
porous portal porter posing possum postal posted poster potato potent potion potted potter pounce
pounds poured pouted powder powers praise prance pranks prawns prayed prayer preach preens prefer
prefix pretty preyed priced prices pricks priest primed primer primes prince prints prisms prison
prized prizes probed probes profit prompt prongs proofs propel proper proses proved proven proves
prowls prudes pruned prunes prying psalms public puddle puffed puffin pulled pulley pulpit pulsed
pulses pumice pummel pumped punish punted pupils puppet purely purest purged purges purify purist
purity purple purred purses pursue pushed pushes puzzle python quacks quails quaint quaked quakes
qualms quarry quarts quartz queasy queens quells quench quests queued queues quiche quills quilts
quirks quirky quiver quotas quoted quotes rabbis rabbit rabble racers racing racked racket radars
radial radios radish radius raffle rafter ragged raging raided raider railed rained raised raises
raisin raking ramble rammed ramped rancid random ranged ranger ranges ranked ransom ranted rapped
rarely rarest rarity rascal rashes rasped rather rating ration ratios rattle ravage ravens ravine
raving rawest razing razors reacts reader really realms realty reaped reaper reared reason rebate
rebels rebuke recall recaps recede recent recess recipe recite reckon recoil record rector recurs
redder redeem reduce reeked reeled refers refill refine reform refuel refuge refund refuse refute
regain regard regime region regret reheat reigns reined reject rejoin relate relays relent relics
relied relief relies relish relive reload remain remake remark remedy remind remote remove rename
render renews renown rental rented reopen repaid repair repast repays repeal repeat repels repent
replay report repose reruns resale rescue resent resets reside resign resins resist resort rested
result resume retail retain retell retina retire retold retort return reveal revels revere revert
review revise revive revoke revolt reward rewind rhymed rhymes rhythm ribbed ribbon richer riches
richly ridden riddle riders ridges riding rifled rifles rigged rights riling rimmed ringed rinsed
rinses rioted ripens ripest ripped ripple rising risked ritual rivals rivers rivets roamed roared
roasts robbed robing robins robots robust rocked rocker rocket rodent rodeos rogues rolled roller
romped roofed rookie roomed roosts rooted roping rosier roster rotary rotate rotors rotted rotten
rounds roused rouses routed routes rovers roving rowers rowing rubbed rubber rubble rubies rudder
rudely rudest ruffle rugged ruined rulers ruling rumble rumors rumour runner runway rushed rushes
rusted rustic rustle sabers sachet sacked sacred sadder saddle safari safely safest safety sagged
sailed sailor saints salads salami salary saliva salmon salons saloon salsas salted salute salved
salves sample sandal sanded sanest sanity sapped sashes satire saucer sauces saunas savage savers
saving savior savors savory sawing saying scalds scaled scales scalps scarce scared scares scenes
scenic scents scheme school scoffs scolds scones scoops scoots scoped scopes scorch scored scores
scorns scours scouts scowls scrape scraps scrawl scream screen screws scribe script scroll scrubs
scuffs scurry scythe sealed seaman seamed search seared season seated second secret sector secure
sedans sedate seeded seeing seeker seemed seeped seesaw seized seizes seldom select seller selves
senate sender senior sensed senses sensor sentry sequel sequin serene serial series sermon served
server serves sesame settle severe severs sewers sewing shabby shacks shaded shades shadow shafts
shaggy shaken shaker shakes shamed shames shanty shaped shapes shards shared shares sharks shaved
shaves shawls shears sheath sheens sheets shells sherry shield shiest shifts shifty shined shines
shirks shirts shiver shoals shocks shoddy shoots shores shorts should shouts shoved shovel shoves
showed shower shrank shreds shrewd shrews shriek shrill shrimp shrine shrink shroud shrubs shrugs
shrunk shunts sicker sickle sickly siding sieges siesta sieves sifted sighed sights signal signed
silent silken silver simile simmer simple simply sinews sinful singed singer singes single sinned
sinner siphon sipped sirens sister sitter sizing sizzle skated skater skates sketch skewer skiers
skiffs skiing skills skimpy skinny skirts skulks skulls skunks slacks slalom slangs slants slated
slates sleeps sleepy sleeve sleigh sleuth sliced slices slider slides sliest slight slimes slings
slinks slogan sloped slopes sloppy sloths slouch slowed slower slowly sludge sluice slumps slurps
slushy smacks smears smells smelly smiled smiles smirks smiths smocks smoked smoker smokes smooth
smudge snacks snails snaked snakes snappy snared snares snarls snatch sneaks sneaky sneers sneeze
sniffs sniped sniper snipes snoops snooze snored snores snorts snouts snowed snuffs snugly soaked
soaped soared sobbed soccer social socked socket sodium soften softer softly soiled solace solder
solely solemn solids solved solver solves somber sonata sonnet sooner soothe sorbet sorely sorest
sorrow sorted sought sounds source soured sourer sowing spaced spaces spades spanks spared spares
sparks sparse spasms spawns speaks spears specks speech speeds speedy spells spends spewed sphere
sphinx spiced spices spider spigot spiked spikes spills spinal spines spiral spires spirit spites
splash spleen splice splint splits spoils spoken spokes sponge spongy spoofs spooks spooky spoons
spores sports sporty spotty spouse spouts sprain sprang sprawl sprays spread sprees sprigs spring
sprint sprite sprout spruce sprung spurns spurts spying squads squall square squash squats squawk
squeak squeal squids squint squire squirm squirt stable stacks staffs staged stages stains stairs
staked stakes staler stalks stalls stamps stance stands stanza staple starch stared stares starry
starts starve stated states static statue status stayed steads steady steaks steals steams steamy
steeds steeps steers stench stereo stewed sticks sticky stifle stigma stills stilts stings stingy
stinks stints stitch stocks stocky stoked stokes stolen stomps stoned stones stools stoops stored
stores storks storms stormy stoves stowed strain strait strand straps strays stream street stress
strict stride strife strike string stripe strips strive strode stroke stroll strong strove struck
strums strung struts stubby stucco studio stuffs stuffy stumps stunts stupor sturdy styled styles
subdue submit subset subtle subtly suburb subway sudden suedes suffer suffix sugary suited suites
suitor sulfur sulked sullen sultan sultry summed summer summit summon sundae sunken sunlit sunset
superb supper supple supply surely surest surfed surfer surged surges survey swamps swarms swatch
swayed swears sweats sweaty sweeps sweets swells swerve swings swiped swipes swirls switch swivel
swoons swoops swords symbol syntax system tabbed tabled tables tablet taboos tacked tackle tactic
tagged tailed tailor taints takers taking talent talked talker taller talons tamest taming tamped
tamper tandem tangle tangos tanked tanker tanned tapers taping tapped target tariff tarots tarred
tartan tasked tassel tasted tastes tattoo taught taunts tavern taxied taxing teacup teamed teapot
teased teaser teases teeing teemed teller temper temple tempos tempts tenant tended tender tendon
tennis tenors tensed tenser tenses tented tenure terror tested tester texted thanks thatch thawed
thefts themes theory thesis thighs things thinks thirds thirst thirty thorns thorny though thrash
thread threat thrice thrift thrill thrive throat throbs throne throng thrown throws thrush thrust
thumbs thumps thwart thymes tiaras ticked ticket tickle tidied tidier tidies tigers tiling tilted
timber timely timers timing tinder tinged tinges tingle tinier tinker tinkle tinsel tinted tipped
tiptoe tiring tissue titled titles toasts toffee toggle toiled toilet tokens tolled tomato tomboy
tongue tonics toning tonsil tooled tooted topics topped topple torsos tossed tosses totals totems
toting toucan touchy toured touted toward towels towers towing toxins toying traced traces tracks
tracts traded trader trades tragic trails trains traits tramps trance trauma travel trawls treads
treats treaty treble tremor trench trends trendy trials tribal tribes tricks tricky trifle trills
triple tripod trolls troops trophy trough troupe trowel truant truces trucks trudge truest trumps
trunks trusts trusty trying tucked tugged tulips tumble tumors tundra tuners tunics tuning tunnel
turban turkey turned turnip turret turtle tussle tutors tuxedo twangs tweaks tweeds tweets twelve
twenty twined twines twinge twirls twists twitch tycoon typing typist tyrant udders uglier ulcers
umpire unable unbolt uncles uncork undead undone uneasy uneven unfair unfold unfurl unhook unions
unique unison united unites unjust unkind unless unlike unload unlock unmask unpack unpaid unplug
unreal unrest unroll unruly unsafe unseen unsure untidy untied unties untold untrue unused unveil
unwell unwind unwise unwrap unzips upbeat update upheld uphill uphold upkeep uplift upload uproar
uproot upsets upshot upward urchin urgent urging usable usages useful ushers usurps utmost utters
vacant vacate vacuum vaguer vainer valets valley valued values valves vandal vanish vanity vapors
varied varies vaster vastly vaults veered veiled velvet vendor veneer venoms vented venues verbal
verges verify vermin verses versus vessel vetoed vetted vexing viable vicars victim victor videos
viewed viewer vigils villas vinyls violas violet violin vipers virile virtue vision visits visors
vistas visual vixens vodkas vogues voiced voices voided volley volume vortex voters voting vowels
vowing voyage wadded waddle waders wading wafers waffle wafted wagers wagged waging wagons wailed
waists waited waiter waived waives wakens waking walked walker walled wallet wallop wallow walnut
walrus wander waning wanted warble warded warden warmed warmer warmly warmth warned warped warred
washed washer washes wasted wastes waters watery wavers waving waxing weaker weakly wealth weaned
weapon weasel weaved weaver weaves wedded wedged wedges weeded weekly weighs weight welded welder
welled wetter whacks whales wharfs wheels wheeze whiffs whimsy whined whines whinny whirls whisks
whiter whites wholly wicked wicker wicket widely widens widest widget widows wields wigged wiggle
wilder wildly willed willow wilted winced winces winded window winery winged winked winner winter
wintry wipers wiping wiring wisdom wisely wisest wished wishes wither within wizard wobble wobbly
wolves wombat wonder wooden wooing woolen woolly worded worked worker worlds wormed worsen worths
worthy wounds wreaks wreath wrecks wrench wrests wretch wrings wrists writer writes writhe wrongs
yachts yanked yapped yawned yearly yearns yelled yellow yelped yields yodels yogurt yoking yonder
zapped zealot zebras zenith zephyr zigzag zipped zipper zodiac zombie zoning zoomed
