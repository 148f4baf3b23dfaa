ad ah aw ax ay eh em en er ex ha ho id lo ma mu oi ok op ow oy pa pi re sh ta uh um ya ye yo

ads aft aha ahs alp alt amp app ark asp auk awl aww aye baa bah bam bap bio biz bod boo bop bot bra
bro brr bum bur bye cad cam caw chi cis cob col coo cop cos cox cud cur daw deb def dev dib din dis
doc doh dos dud duh dun eek eke ell ems ens eon ere erg eta fab fax fay fen fez fie fob fop fro gab
gad gal gar gay gee gif gnu gob goo gun hag hah hap haw hep hex hie hmm hob hod hon huh ick ids ifs
ilk ins ire ism jag jib jus ken kip koi lam lav lea lee lei lib lob loo lox lug lux lye mac mag mas
maw max meh mew mic mod mot nah nan nay nee nib nil nit nix nob nth nub obi oft ohm oho ooh ops orc
ova pap par pas pax pec pep phi pic pip pix poi pol pow pox psi pug pus pyx rad rah raj ref rem rep
rev rho roc roe sac sax sec sex shh sic sim sis ska sol sop sot sox sub sup tad tam tat tau tic tis
tom tor tsk tum tut tux ugh ump ups vac veg vim vis wan wee wen wiz yaw yay yea yen yep yin yip yon
yuk yum yup zag zed zen zig zit

abed abet ably abut acme acne adze aeon afar agar agog ague ahem ahoy ajar akin alas alee alga alms
alps alum amen amid ammo amok amps anew ankh anon ante anti aped apps apse aqua arid arks arty ashy
asps atop auks aver awed awes awls awol axel axon ayes baas bane baps bast bate baud beau beck berg
berm beta bevy bide bier bilk bios blab blah bleb bloc bock bode bods boho bola bole boll bomb bong
bonk boor boos bops bosh bots bozo brad brae bras bray brie brig brio bros brut bums bung bunt burg
burl burr burs busk butt byes byre cads calk cams cant capo carb caws cede chad chai chez chic chit
chow ciao clad clef clew clop cloy cobs coca coda cods coed coif coir coke cols coma comp conk cony
coop coos coot cops cosh cosy cote cowl crud crux cuds curs curt cuss cyan cyst czar dace dada dado
daft dais damn dank daub debs deco deke deli dell demi devs dews dewy dhow dibs diff dike dill ding
dink dino dins dint dirk diss diva docs dodo doer doff doge dojo dolt dong dope dork dory doth dour
dozy dram drat dray dreg drub drug duds duly dumb dung dyad dyer dyne eave ecru eddy eggy eked ekes
elan elks ells emir eons ergo ergs erst espy euro ewer exec exes expo fain faun faux fens fest feta
fete fiat fief fife fink flab flak flan flay floe flub flue flux fobs fogy fops fore frag frat froe
fuji funk furl gabs gaff gaga gage gall gals gamy gaol gars gawp gays geek geld gelt gent ghee gibe
gifs gild gilt gins gird girt glam glib glob glom glop glut gnus gobs goby goer goon goop goth gout
grad gran grog guff gunk guns gyre gyro haft hags hake hale hank hark hart hash hasp hast hath haws
hays heck heft hell hewn hick hind hobo hobs hock hods hoed hoer holt homy hora hued huff hula iamb
ibex ibis icky ides iffy ikon ills imam info iota isms jags jamb jape java jean jell jibe jibs jiff
jink jinn jive jock joey josh joss juju juke jute kart keno kens kerb kerf khan kill kilo kine kips
kirk kith knap koan kohl kola kook lade lain lama lame lank lath laud lave leas leek lees leis lest
levy lewd lido lief lien lieu lilt limn limo limy ling lino lira lire lite loam lobs loch loco lode
loge loos lout luau lube luff luge lugs lust lyre mach macs mage magi mags mama mana marl maul maws
maxi maya mayo mead mega meme mesa meta mete mewl mews mica mics midi mien miff mike mini minx mire
miry miso mods mojo moll mono moot morn mosh mote moue mown muff muon murk muss naan nada naif nana
nark nary nave nays neap ness nibs nigh nits nobs nock noel noir nope nori nosh nova nowt nubs nude
nuke null oaky oast offs ogee ohms oink okra oleo olio onus onyx oops oozy opus orca orcs oryx orzo
ouch outs ouzo ovum pall papa para pars pate pecs peen pent peon peps perm perp pert peso phew pica
pics pied ping piny pips pish pita pith plat pleb pock poky poly pomp pone pong poof pooh poop posy
pram prat prep prig prof prom psst puce pugs puke pule punk pupa purl puss putt pyre quad quay quid
quin racy rads raga ragu rand rani rapt razz ream redo refs reft rend reps revs rhea rial rick rife
riff rill rime ritz rive roan roes roil rood ropy rota rote roux rube ruck ruff rums rune rusk ryes
sacs sago saki sans sari sass sate sawn scab scad scat scot scow scud scum secs seer semi sere serf
sexy shad shag shah sham shew shim shiv shoo sibs sims sine sire skew skit slag slew slob sloe slog
snit snot soma sops sots souk sous soya soys spam spat spay spec sped spiv spry stat stet stye subs
suck suds suet sumo sump sups sura suss swag swot sync tach tact tads taka talc tams tang tare tarn
taro tarp tats taus teat tech teff temp tern thou thru thug tics tiff tiki tine ting tipi toed toke
toms tong tony toon torc tori tors tort tosh trad trey trig trug tsar tuff tush tuts tutu twee twit
tyke typo tyre tzar ulna umps unto updo urea vacs vale vamp vane vape veep veld vend vert vibe viol
vise vita viva vole wack wadi wale weal ween wees weft weir wend wens wets wham whee whet whew whey
whit whiz whoa whop wile wimp wino wist woad wold womb wonk wont woof wort wows writ wuss wyrm yack
yang yawl yaws yeah yeas yens yeti yips yogi yore yowl yuan yuck yule yurt zags zeds zeta zigs zing
ziti zits zonk

aback abase abash abate abeam abets abhor abler abort abuse abuts abuzz achoo acing acmes acrid
adder addle adieu adios admin adobe adzes aegis aeons affix afire afoot afore afoul agape agate
agave aglow ahold aider aioli alder aleph algae algal alias allay aloha alpha alums amens amide
amigo amine amino amiss amity amour amply angst anima anime anion anise ankhs annal annul anode
antes antic antsy aorta apace aphid aping apnea apses aptly aquas arbor ardor argon argot arise
arson artsy ascot ashen aspen aspic assay aster astir atoll atone atria auger aught augur aunty
aural avast avers avian awash awing axels axial axing axiom axons azure baaed babel baize baldy
baler balky balsa banal bandy banes banns barmy basal basso batik batty bawdy bayou beady beaus
beaut bebop becks bedew beech beefs beefy beery befit befog begat beget beige belay belie belle
bendy bergs berms beryl beset besot bests betas betel bevel bezel bible bicep biddy bided bides
bidet biers bight bigot bijou bilge bilks billy binge bingo biome biped bipod biter bitsy bitty
blabs blase bleep bling blini blocs bloke bloop blowy blued bobby boded bodes bodge bogey boggy
bogie bogus bolas boles bolls bolus bombs boney bongo bongs bonks bonny booed boors booty booze
boozy borax borer borne boron bosom boson bosun boule bower bozos bract brads braes brans brash
bravo brays bream breve brier bries brigs briny brunt bulgy bumph bundt bungs bunts burgh burgs
burka burls burro burrs bursa busby busks busty butch butte butts buxom buzzy bylaw byres byway
cabal cabby caber cacao caddy cadge cadre cagey cairn calla calve calyx campy canny canon canst
canto cants capos carbs carer caret carob carom carps carte caste cater catty caulk cavil cawed
ceded cedes celeb chaff chard chary cheep chert chevy chino chirr chits chive chock chows chuff
chump churl cilia cinch circa civet clack clade cleat clefs cleft clime clomp clonk clops clout
cloys cluck clued clunk coati cocci cocky codas codec coder codex codon coeds coifs cokes colic
comas combo comer comfy comps conch coned coney conga conic conks cooed coops coots copra copse
cored corer corgi corns corps coset cotes coupe coven covey cowed cower cowls coyly coypu crass
credo creel creme cress crick crier crock croft crone crony croup cruet crump cubby cubic cubit
cumin cupid cuppa curer curia curie curio curry curvy cushy cutie cyber cynic cysts czars dacha
dados daffy dally damns damps dandy datum daubs deary debar debug decaf decor decry defog deice
deify deign delis dells demur derby detox deuce dhoti dhows dicey dicta dikes dills dilly dinar
dingo dings dinks dinky dinos diode dippy dirks dishy ditsy ditto ditty ditzy divan divas divot
divvy dixie dodgy dodos doers doffs doges doggo doggy dogie dogma doily dojos dolce dolly dolor
dolts domed doozy doped dopes dopey dorks dorky dotty doula dowdy dower downy dowry dowse doyen
dozer drams drays drear dreck dregs dries drily droid droll dross drubs drugs druid drupe dryad
dryer dryly duals ducal ducat duchy ducky dully dummy dumpy dunno duper durst durum dusks dusky
duvet dweeb dyads dyers dynes eared eaves ebony eclat edema edger edict edify educe egret eider
eking eland elate elegy elfin elide elven ember emcee emend emery emirs emoji emote enema ennui
enrol envoy epoxy ergot ester ethic ethos ethyl etude euros ewers execs expos exult eying eyrie
faery fakir famed farad farce fasts fated fauna fauns faxed faxes feint fella fells felts femme
femur feral ferny fests fetal feted fetes fetid fetus fezes fiats fibre ficus fiefs fifes filch
filer filet filly filmy finis finks finny firms firth fitly fiver fizzy flack flans flays fleer
flied floes flora flubs flues fluky flume fluty focal fogey foist folic folio footy forgo forte
fount foxed frats freon fritz frizz frosh frump fryer fugal fugue funks funky furls furor furze
fusty futon gabby gaffe gaffs gages gaily galls gamer gamey gamin gamma gamut gaols gases gassy
gated gator gauze gauzy gawky gawps gayer gazer geeks geeky gelds gelid genii gents genus geode
getup ghyll gibed gibes gigot gilds gimme girds girly gismo gists gizmo glace glans glitz globs
gluey gluon gluts glyph gnarl gnash godly goers gofer golds golem golly goner gonna gonzo goody
gooey goons goopy gorse goths gotta gouda gouty grads grail grans grays grebe greed greys grift
grist groat grody groin grope grout grump guano guava guile gulag gulch gumbo gummy gunky gunny
guppy gushy gussy gusto gusty gutsy gutty gyres gyros hadst hafts haiku hajji hakes haler halon
halva halve hammy hanks hanky haply harem harks harpy harry harts hasps hater haute hazed hazer
heady heath hefts helix hells helot henge henna hertz hewer hexed hexes hicks hinds hinky hippy
hirer hived hoagy hoary hobos hocks hocus hogan hokey hokum holey homed homer homey hooch hooey
hoofs hooky hoppy horsy hosta hotly howdy hubby huffs huffy hulas hulky humic humph humpy humus
hunky huzza hydra hydro hyper iambs icily ictus idiot idler idyll ileum imago imams imbed imbue
impel inane inapt inbox incus indie inert infix infra ingot inlay inset inter intro inure ionic
iotas islet ivied jabot jaded jaggy jambs jammy japan japes jawed jazzy jells jenny jerky jetty
jibed jibes jiffy jimmy jingo jinni jived jives jocks joeys joist jokey joule jowly juked julep
junco junky junta kabob kales kanji kapok kappa kaput karat karst karts kazoo kefir kerbs kerfs
ketch keyed khaki khans kiddo kiddy kills kilos kinda kited klutz knave kneed knell knish knurl
koans kooks kooky kopek krill krona krone kudos kudzu kvass laden lager laird laity lamas lamer
lamia lanai lapis larch lards lardy largo latex lathe laths latke latte lauds lavas laver laxer
laxly layup lazes leach leady leafs leant leeks leery lefts lefty leggy lemma lento leper letup
levee liana libel licit lidos liege liens lifer liger liken lilts limos lingo lints lipid lithe
litre liven llano loams loamy loath lobed locus loden lodes loess loggy login lolly loofa loony
loopy loper lopes lordy loris lorry lotto lough loupe louse louts lowed luaus lubed lubes lucid
lucre luges lumen lungs lupin lupus lurid lusts lusty lycra lymph lyres macho macro mafia mages
magma magus maize malty mamas mamba mambo mamma manga mange mangy manic manky manna manse manta
marge maria marly maser matey maths matte matzo mauls mauve maven maxim maxis meads mecca melee
memes mensa mesas meson meted metes metre metro mewed mewls mezzo micro middy midge miffs miffy
mikes milch miler mimer minim minis minty mired mires missy miter mitre mocha modal modus mogul
moire mojos molls molly molto momma monad mondo mooch moony moots mopey moray morel mores morns
moron morph mosey motes moult mousy moxie mucky mucus muffs mufti muggy mulct mumps munge muons
muser musky muter mylar myrrh naans nabob nacre nadir naiad naked nanas nappy narks nasal natal
natch natty navel naves navvy neath neigh neons nerdy nervy newel newsy nexus nimbi ninny nippy
niter nitro nitty nixed nixes nobby nobly nocks nodal nohow nonce nosey novas noway nubby nudes
nuked nukes nulls nutso oaken oakum oared oases oaten obeah obese ocher ochre octal octet odium
odour offal ogler oiler oinks okapi okays okras olden oldie oleic ombre omega oomph opine opium
optic orals orate orcas oriel orris osier outdo outgo outre ovary ovate overs overt ovine ovoid
ovule owlet oxbow oxeye oxlip pacer paddy padre paean pagan palls pally palmy palsy panto panty
papal papas papaw pappy parch parer parry passe pasty pater pates patsy paver payee peaky peats
peaty peeve penal pence penne peons peony peppy perms perps perry pesky pesos pesto petit petro
pewee phage phial phlox phony picot piety piggy piker pilaf pilau pings pinky pinto pinup pious
pipit pique piste pitas piths pithy piton plait plash plats platy plebe plebs plena plink plonk
plunk pocks podgy poesy pokey poled polio polos polyp pongs pooch poops poppa porky poser posit
posse potty pouty prams preps prigs privy profs prole promo proms prone prosy proxy psych pudgy
puffy puked pukes pukka pulpy punks punky punny pupae pupal puree purls putts pygmy pylon pyres
pyrex quads quaff quant quark quash quasi quays queer quern quiff quint quire quoit quoth rabid
radix radon ragas rager rajah raker ramen rands ranee rangy raspy rater ratty ravel raver rawer
rawly rayon reams rearm rebar rebid rebus rebut recce recon recto recut redid redly redos redox
redux reedy reeve refit rehab reify relit remap remit remix renal rends repot resaw resit retch
retie retro reuse revue rheas rheum rhino rials ricer riffs rigor rills rimes riser ritzy riven
roans roger roils roman rondo roods roper ropey rosin rotas rouge rowan rowel rubes ruble rucks
ruddy ruffs rugby rumba rumen rummy runes runic runty rupee rusks rutty sable sabot sabre safes
sager saggy sagos sahib sally salvo samba sappy saran sarge saris sassy satay sated sates satyr
saute savoy savvy sawer saxes sayer scabs scads scaly scamp scape scarp scats scaup schwa scion
scows scram scree scrim scrip scrod scrum scuba scuds scull scums scurf seamy sebum sedge sedum
seers segue seine semis senna senor sepal sepia sepoy septa serfs serge serif serum servo setup
sexed sexes shads shahs shale shalt shams shank sheik shied shies shill shims shire shirr shiva
shivs shoat shoed shoos shorn shuck shush shyer sibyl sidle sigil sigma silks silts silty sines
sinus sired sires sisal sises sitar sited sizer skeet skein skews skimp skink skint skirl skits
skive skoal slags slake slave slews slobs sloes slogs sloop slued slunk slyer slyly smarm smelt
smite smote snafu snaky snide snits snood snook snoot snuck socko softy soled solon sonar sonic
sonny sooth sooty soppy sorta sough souks soupy souse sower spacy spake spams spank spate spats
spays specs spelt spiel spiff spiny splat splay spoor sprat sprit sprog sprue spume squab squib
staid staph stats stave stein stele steno stent stile stoat stogy stoic stoma stope stoup strep
strew stria strop stunk styes styli suave sucks sucky sudsy sulfa sulky sully sumac sumps sunup
sushi sutra swage swags swain swale swami swank sward swart swash swath swede swill swots sylph
synch syncs synod synth tabla tabor tacit tacky taffy taiga tangs tanka tansy tapas tapir tares
tarns taros tarps tarry taser tater tatty taupe tawny taxer taxon teaks teals teary teats techy
teeny telex telly tempi temps tench tenet tenon tepee terns terra terry tesla testy tetra thane
theta thine thong thrum thugs thunk tibia tided tiffs tilde tiler tilth tinea tines tinny tipis
tippy titan tithe tizzy toady toddy tonal toner tongs tonne toons toper toque torte torts torus
treed tress triad trice trier trigs trike tripe trite troth trove truss tryst tsars tubal tubby
tubed tuber tulle tumid tumor tunas tunny turbo turfs tutee tutti tutus tuxes twain twerp twill
twits twixt tykes typos tyres ulcer ulnas ultra umami umber umbra unapt unarm unbar unbox uncap
uncut unfed unfix unhip unlit unman unmet unpeg unpin unsay unset unwed upend upped urine usury
uvula vagus vales vamps vanes vaped vapes vapid veals vegan veiny veldt venal vends verso verve
vetch viand vibes viler vinca vined viols viral vireo vises vizor voila voile voles vomit wacko
wadis wahoo waker wally wanly wanna warty washy waspy waxen waxer weals weedy weeny weepy wefts
weirs wends wetly whams whang whelk whelp whets whiny whirr whish whist whits whizz whomp whoop
whops whorl whoso wifey wight wilds wiled wiles wimps wimpy wined winey winos wispy withy wodge
wolfs wombs wonks wonky wooer woofs wools wooly woozy wormy worts wowed wrack wrapt wrier writs
wroth wryer wryly xenon xerox xylem yahoo yangs yappy yawed yawls yenta yeses yetis yikes yogic
yogis yokel youse yowls yucca yucky yuppy yurts zappy zazen zetas zilch zincs zings zingy zippy
zonal

abased abases abated abates abduct abject abjure ablate ablaze aboard abound abrade abrupt abseil
absorb abused abuser abuses acacia accede accost accrue acetic acidic acidly acuity acumen adagio
addend adders addict addled addles adduce adjoin adjure admins adobes adorer adroit adsorb aerate
aerial affray aflame afresh agates agaves ageing ageism aghast agleam airbag airbus airily airman
airmen airway akimbo alarum albedo albeit albino alcove alders alkali allele allied allude alphas
alpine alumni amazon ambers ambler amigos amoral amours ampere amping ampler analog anemia anemic
angina angler angora animus anions anneal anodes anoint anomie anorak anther antics aortas apache
aphids apiary apiece aplomb apogee appall arable arbors arbour archly arctic argent argosy argyle
aright arisen arises armlet armory armour arnica arouse arrant arroyo artful ascots ashbin ashcan
ashlar ashram aslant aspens assail assays assize assort astern asters astral astute ataxia atolls
atomic atonal atoned atones atrium attune augers augurs augury auntie aurora auteur autism avatar
averse avidly avocet avowal awakes aweigh axeman axioms azalea baaing backer bagful bagger bagman
bailer bailey balboa baleen balled balsam balsas banger bangle bantam banyan banzai baobab barbed
barbel barfly barium barker barman barony barque barrio barrow basalt basely basher basics basset
bather batman batten bawler bayous beadle beagle beanie bearer beater bedded bedeck bedlam bedpan
bedsit beeper befell befits befoul begets begone behead beheld behest behove beings belays belfry
belied belies belles bender benign benumb berate bereft beryls beseem besets bestir betake betide
bettor bevels bewail bezels bibbed bibles biceps bidets biding bifold bigamy biggie bights bigots
bigwig bilges bilked billet billow binged binges binman binned biomes bionic biotic biotin bipeds
birdie births bisect bisque bistro biters blanch blazon bleary bleeps blench blintz blokes blonde
bloods blotch blotto blowup bluesy bluing bluish bobble bodega bodily boding bodkin boffin bogged
boggle bogies bolero bolter bombed bomber bonbon bongos bonito bonked bonsai boodle boogie boohoo
booing bookie boomer bootee bootie boozed boozer boozes bopped borage boreal borers borzoi bosoms
bosons bosuns botfly bovine bowers bowleg bowman bowtie boyish bracer bracts braise brassy bratty
bravos brawny brayed brazen breads breams breast breech briers brined brogue brolly bronco broths
browny brunet budgie bulbul bulgur bullet bumble bummed bummer bunged bungee bunion bunkum bunted
burble burbot burgle burley burnet burros bursar busboy busily busked busker bussed busses buster
butane buttes buyout bygone bylaws byline byplay byroad byways byword cabals cabana cabbie cabers
cachet caddie cadger cadres caftan cagily caiman cairns cajole calico caliph callow callus camber
canape cancan cancer candor canker canola canons canton cantor cantos capful capsid captor carafe
carder careen carers carets cargos carhop caries carnal carobs carpal carpel carper carpus carrel
cartel carter casaba casbah casein cassia cassis caster castes castor caters catgut cation catkin
catnap catnip catsup caucus caudal caulks causal caveat caviar cawing cayman ceding celebs celiac
censer cerise cesium chaise chakra chalet chalky chaser chaste cheeps cheque chicle chilli chintz
chirpy chitin chives chocks choler choosy choral chroma chukka chummy chumps churls chuted cicada
ciders cilium cirque cirrus citric citron civets civics clacks claque claret clayey cleats clefts
cleric clevis climes clingy cloaca cloche clonal clouts cloven cloyed clucks cluing clunks clunky
coaxer cobnut coccyx cocked cocker cockle cocoas coddle codecs coders codger codify codons coeval
coffer cogent cognac coheir cohere cohort coiner coleus collet colter comber combos comely comers
comity commix concha congas conger conics coning conked conker conman contra cooing coolly cooped
cooper copout copped copses copter copula corbel corded cordon corers corgis coring corker cornea
cornel corona corpse corpus corrie cortex coryza cosign cosily cosine cosset cotter coulee coulis
coupes covens cowers cowing cowmen cowpea cowpox cowrie coxing cozily crabby craggy craven crawly
creche credos creels creole crewed crewel cricks criers crikey crises crisps croaky crocks crofts
crones crotch cruddy cruets crumby crummy cruxes cubism cubist cubits cuboid cudgel cueing culler
cupids cupola cupped curacy curare curate curios curler curlew curtly curvet cuspid cussed cusses
cutely cutesy cuties cutler cutoff cutout cyborg cyclic cygnet cynics cypher cystic dachas dactyl
dafter dahlia daikon damask damned damped damply damson dander dandle dapple darner darter dasher
dative daubed dauber daybed deaden dearie dearth debark debase debone debugs debunk decamp decant
deckle decoct decors deeded deejay defame defang defile defray defter defuel deiced deicer deices
deject delict delist demean demist demoed demote demure demurs dengue denier dentin denude depute
deride dermal dermis desalt descry detent deuced deuces devoid dewlap dharma diadem dialer dialog
diatom dibble dicker dickey dictum diddle dieter diktat dimwit dinars dinged dinger dingle dinned
diodes dipole direly direst dirndl disbar discus disuse dither divans divest divots docent docile
docker docket dodder dodger doffed dogged doggie dogleg dogmas dolled dolmen doming dongle doodad
doofus doping dormer dorsal dotage dotard doughs doughy dourly dovish dowers downer dowsed dowser
dowses dozers drably drachm drafty draggy draper dressy driers drippy drogue droids drolly droopy
dropsy drover droves druggy druids drunks dryads drying dually ducats duckie dueler duenna duffel
duffer dugong dugout dulcet dumber dumbly dumper dunker duplet duress duvets dyadic dybbuk eaglet
earbud earlap earths echoey eclair eczema eddied eddies edgers edgily edible edicts educed educes
eerily efface effete effigy effuse eggcup egoism egoist egress egrets eiders elands elated elates
elfish elicit elided elides elites elixir elvish embalm embers emceed emcees emetic emigre emojis
emoted emotes enamor encamp encyst endear endive enfold engram enjoin enlace enmesh enmity ensign
entomb entrap envoys enwrap eolian eponym equine ermine errant errata ersatz eschew escrow espied
espies esprit esters estrus etcher ethane ethers ethics ethnic etudes etymon euchre eulogy eunuch
eureka evader evener evilly evince excise exeunt exhume exilic exodus expiry extant extort eyecup
eyelet fabled facile faerie faiths fakers fakery fakirs famish fanboy fandom fanged fanjet farces
farina farrow fascia fasted faunal favour faxing fealty fecund fedora feebly feints fellas feller
felted femurs fencer ferric ferule fervid fescue festal feting fetish fetter feudal fiance fibber
fibres fibril fibula fiddly fifths filers filets filial fillip finery finial finned fipple firkin
firmed firsts fisted fitful fivers fixate fixers fixity flacon flagon flambe flappy flawed flaxen
flayed fledge fleecy fleshy flexor flinty flirty floaty floozy floret florid florin flours floury
flumes fluted fluxes flyboy flyway foaled fobbed foetal foetus fogies foible foists folios folksy
foment fondle fondue foodie footed footer footie forbad forego forint formic fortes foully founts
foxier foxily foxing framer frappe frayed freaky french friary frieze frijol frizzy froggy froths
frowsy frumpy fryers fudged fugues fulfil fulmar funder fungal furled furore furred futons gabbed
gabble gabled gadfly gaffer gaffes gaiety gainer gainly gaiter galena galled galore galosh gambit
gambol gamely gamers gamete gamine gammon gamuts ganged ganger gangly gannet gantry gaoler garbed
garble garish garret gasbag gaslit gassed gateau gating gators gauche gaucho gauger gawker gawped
gayest gazers geezer geisha gelato genera genial genome gentry geodes gerund gewgaw ghetto gibber
gibbet gibbon gibing giblet gigged giggly gilded gilder gillie gimbal gimlet ginkgo girded girlie
gizmos glacis glassy glazer glibly glitzy gloved glower glumly gluten glycol glyphs gnarls gnarly
gneiss gnomic gnomon goalie goatee gobbet gobies godson gofers goings goiter goitre golems goners
goodie goodly google googly googol goosey gorget gorgon gothic grabby grails grainy gramme grange
gratin gratis graven grazer greats greave grebes greeny griefs grimly grippe grisly groats groggy
groins groped groper gropes grotty grouts grunge grungy guavas guffaw guider guinea gulled gullet
gumbos gummed gunman gunmen gunned gunnel gunner gurney gusher gusset gypsum gyrate hackle haikus
hairdo halide hallow haloed halter halved hamate hammed hangup hanker hankie hansom haptic harems
harked harken harper harrow hashed hashes hatbox haters hatful hatpin hatter hauler haunch hawked
hawker hawser haymow hazily hazing hearer hearse heaths heaver hedger heehaw hefted hempen henges
hepcat herder hereby herein hereof heresy hereto hernia heroin herpes hexane hexing heyday hiatus
hickey hijabs hipped hipper hippie hitter hiving hoagie hoaxer hobbit hobnob hocked hoeing hogged
hogtie holdup holism hombre homers homily homing hominy honcho honeys honker hoodoo hoofed hoofer
hookah hookup hooped hoopla hoopoe hooter hoover hopper horrid horsed horsey hosier hotbed hotdog
hotpot hotrod howdah howler hoyden hubbub hubris huffed hugely hugger hulled humbly humbug hummer
hummus humour humped hunker hurler hurrah husked husker hussar huzzah hydras hymnal hyssop iambic
ibexes icebox icecap iconic ideate idiocy idiots idlers idlest idylls imager imbibe imbued imbues
immure impale impels impish impost impugn impute inborn inbred incant incase incept incise indict
indies indium induct infamy infill infirm inflow ingest ingots inhere inkjet inkpot inlaid inlays
inmost inners inning inroad inrush inseam insets insole instal instil inters intone intros intuit
inured inures iodide iodize ionize ipecac irenic ironer ironic irrupt islets isobar isomer isopod
issuer italic jabber jacked jading jaguar jailor jalopy jammer jarful jasper jawing jazzed jazzes
jeerer jejune jelled jerboa jerkin jetlag jetsam jibing jigged jigger jiggle jiggly jingly jitney
jitter jiving jobber jocose jocund joiner joists jojoba joshed joshes joules jounce jowled judder
jugful juicer jujube juleps jumbos juncos junker junket junkie juntas jurist justly kabobs kaftan
kaiser kaolin karats karmic kasbah kazoos kelpie kelvin kenned kerbed ketone keying keypad khakis
kibble kibitz kibosh kicker kidder kiddie killed killer kilned kilted kilter kingly kinked kipper
kirsch kirtle kismet kisser kitbag kiting kitsch klaxon kludge klutzy knaves knells knifed knifes
knobby knower kopeck kosher kowtow kraken kvetch labial labile labour lactic lacuna laddie lading
lagers lagger lairds lambda lambed lamely lamina lanced lancet landau lander lanker lapdog lappet
larded lariat larked larval larynx lasher lassie lastly lateen latent lathed lathes latish latkes
lattes lauded lavabo lawman lawmen laxity layman laymen layoff layups leaden leafed leaker leaper
learnt leaven lecher lector leeway legate legato legged legman lemony lender lepers lepton lesion
lessee lessor letups levant levees levied levies levity lewdly liaise libels libido lidded lieges
lifers lifter ligand ligate lignin likens lilted limbed limbic limbos limpet limpid limply linage
linden lineal linens lineup lingua linker linkup linnet lipids lipped lissom lister litany litchi
lither litmus litres livens livery loaner lobbed lobber lobule loches lockup loggia logins logjam
logoff logout lollop loners loofah looker lookup loonie looper looter lopper loquat lorded lordly
louche loupes louver louvre lovage lowboy lowing lubber lubing lucent lugged lugger lumbar lumens
lummox lunacy lunate lupine lupins lurker lushly lusted lustre lutein lyceum lychee lyrist macron
macros madcap madden madman madmen madras maenad mafias magics magnum mahout mailer malign mallow
malted mambas mambos manful manila manioc manses mantis mantra mapper maraca maraud marcel margay
marlin marmot marque marshy marten martin masker masque massif mastic matins matted mattes mauled
mauler mavens maxima maxims mayday mayfly meanie meanly measly meatus medial medico medlar medusa
megohm melees melter menage mender menhir menial mensch mercer merino merlin merlot mescal methyl
metier meting metres metros mettle mewing mewled miasma mickey micron midair midden midges midrib
midway miffed mikado milady milage milers milieu milker milord mimosa mincer minder minima minims
minion minter minuet minxes miring miscue misdid misled missal missus miters mitres mizzen moaner
moated mochas mocker mockup modish modulo moguls mohair moiety molder mollie monads monger monies
monism monody mooned mooted mopeds mopier moppet morass morays morbid morels morgue morons morose
morphs morris morrow moseys moshed mosher moshes mosses mothed motile mottle moulds mouldy moults
mouser mousey mousse mouthy mucked mucker mucous mudpie muesli muffed mugful mugger mukluk mulish
mullah mullet mummer murder muscat mushed musher muskeg muskox muslin mussed musses mutely mutism
muumuu myopia myopic myrtle mythic mythos nabobs nadirs nagger naiads napalm napper natter naught
navels necked neighs neocon nerved nether neural neuter newbie newels newish newton niacin nicety
niggle nigher nighty nimbus ninths nipper nitric nitwit nixing nobble nobles noddle nodule noggin
noised nonage nonces noncom nonfat noshed noshes nosier nosily notary nought novena nowise nubbin
nuclei nudism nudist nudity nuking nulled numbly numina nuncio nutlet nutter oafish obiter oblast
oblate oboist obtuse occult ocelot ochers ochres octets ocular oculus odious odours oeuvre offing
oglers ogress oilcan oilers oinked okapis okayed oldies oldish omegas onrush onside onsite onyxes
oodles oolong opiate opined opines optics optima orally orated orates orbing ordure oriels orison
ormolu ornery orrery oryxes osiers osmium osmose ossify ostler otiose ouster outact outbid outbox
outdid outfox outgun outlay outsat overdo ovular ovules owlets owlish oxbows oxcart oxford oxtail
pacers packer padres paeans paella pagans pagers pajama palish palled pallid pallor paltry pampas
panama pander panini panned pantie panzer papacy papery pappus papyri pariah parity parlay parley
parred parsec parser pascal passel passer passim pastie pathos patina patois patten paunch pavers
pawpaw payday payees payers payola payout peachy peahen pearly pebbly pectin pedant peeper peeved
peeves peewee pelmet pelvic pelvis penman pennon penury pepped peptic permed perter pertly peseta
petard petrel phenol phials phlegm phloem phobic phoebe phoney phonic phooey photon phylum physic
physio piazza pickax picker piddle pidgin piecer pierce piffle pigged piggie pigpen pigsty pilafs
pileup pilfer pilule pimply pinata pineal pinged pinion pinked pinkie pintos pinups pinyin pipits
pipped pippin piqued piques piquet pistes pistil pitchy pithed pitman pitons plaice plaint plaits
planar planer platen plebes pleura plexus pliant plinth plonks plover plumed plummy plumps plunks
plushy podded pointy polder poling polity polyps pomade pomelo pommel pompom pompon ponded pongee
pooped popgun poplin popper porker ported portly posers posher posies posits posses posset postie
potash potboy potful potpie pouffe pourer powwow praxis precis prefab prelim premed premix prenup
prepay preppy preset presto pretax pricey prided prides primal primly priors priory prissy privet
prolix prolog promos pronto proton prover pseudo psyche pucker pueblo puffer puking puling puller
pullet pulped pulsar pumper pundit punier punily punked punned punnet punter pupate purdah pureed
purees purger purism purled purlin pursed purser purvey pusher pushup putrid putsch putted putter
pylons pyrite quaffs quagga quahog quaker quanta quarks quarto quasar quaver quiets quince quinoa
quinsy quires quoits quorum rabies raceme racial racier racily racoon radian raffia rafted ragbag
raglan ragman ragout ragtag ragtop railer rajahs rakish ramify ramjet rammer ramrod rancor rankle
rankly ranter rapids rapier rapine rappel rapper raptly raptor rarefy raring rasher rashly raster
ratify rattan ratted ratter raunch ravels ravers ravish razzed razzes realer reamed reamer rebind
reboot rebore reborn rebuff rebuts recant recast recopy recork recoup recuse redact redcap redden
redeal redial redoes redone redraw redrew reecho reedit reefed reefer reeler reffed refile refits
reflex reflow reflux refold regale regent reggae regrew regrow rehabs rehang rehash rehear rehire
reiver relaid relict reline relink relock remade remand remelt remiss remits remold remora renege
rennet renter repack repave repine replan replot repost repute reread reroll resave reseal reseat
reseed resell resend resize resold resole retake retest retied retile retook retool retrod retune
retype reused reuses revamp revery revile revues revved rewarm rewash rewire reword rework rewove
rewrap rezone rhesus rheumy rhinal rhinos rhymer ribald ricers ricked ridded ridged riffed riffle
rifler rigger rigors rigour ringer rinser rioter ripely ripoff ripper ripply ripsaw risers risque
ritzes roadie roamer roarer robber rococo roiled romper rondos roofer roomer roomie rooter rosary
rosily rosins rotgut rotter rotund rouble rouged rouges roughs router rowans royals rubato rubles
rubric ruckus rueful rumbas rumple rumpus runlet runnel runoff rupees rusher russet rutted sables
sabres sachem sacker sacral sacrum sadden sadism sadist sagely saithe salaam saline sallow salter
salver salvos sambas sampan sander sanely sapper sarong sashay sassed sasses sateen sating satins
satrap satyrs sauced sauted sautes savant savour sawfly sawyer scabby scalar scaler scampi scamps
scanty scarab scarer scarfs scarps scathe schema schism schlep schnoz scions sconce scorer scotch
scrags scrams screed screwy scrimp scruff scrums sculls sculpt scummy scurvy scuzzy seabed seadog
sealer seamen seance seaway secant secede sedges seduce seeder seemly seethe segued segues seiner
seizer selfie senile senora sensei sepals sepsis septet septic septum serape seraph serest serifs
serine serums servos setoff settee setter setups sevens sewage sexism sexist sextet sexton shaman
shamus shandy shanks shaper sharer sharps shaven shaver sheave sheeny sheikh sheiks shekel shelve
sherpa shills shimmy shiner shinny shires shirty shogun shooed shored shorty shover shrift shrike
shrive shtick shucks shyest shying sicken sidled sidles sienna sierra sieved sifter sigils sigmas
signer signet silage silica silted simian simper sinewy sinker sipper siring sirrah sirups sitars
sitcom siting sixths skeins skerry skewed skibob skimps skinks skivvy skycap skyway slaggy slaked
slakes slangy slaved slaver slaves slayer sleaze sleazy sledge sleety slewed slicer slicks slimed
slinky slippy slipup sliver sloops sloven sludgy slummy slurry slyest smarmy smarts smarty smelts
smilax smiler smiley smirch smites smithy smoggy smokey smooch smudgy smugly snafus snaggy snarky
snazzy snider sniffy snippy snitch snivel snobby snoods snoopy snooty snorer snotty soaker sodded
sodden softie soigne soiree soling soloed solute sombre sonars sonics sopped sorbic sordid sorrel
sorter sortie souped sourly soused souses soviet sowers spacer spacey spaded sparer sparky spates
spathe spavin spayed specie speedo spiels spiffy spinel spinet spited splats splays splosh spoilt
spoors sprats sprier sprues spryly spunky spurge sputum squabs squibs squish stably stager stagey
stamen stasis stator staved staves stayer steels steely steins stents sterns stevia stiffs stiles
stinky stoats stodge stodgy stogie stoics stoker stoles stolid stoner stooge storey stouts stover
strafe strata straws streak strewn strews stripy strobe stroma strops stumpy stupid styler stylet
stylus stymie suable suaver subbed sublet suborn subpar succor sucked sucker suckle sugars sunbed
sunder sundew sundry sunhat sunned suntan supers supped surety surtax sussed susses sutler sutras
suture svelte swains swales swamis swampy swanky swathe swaths swayer swedes swifts swills swirly
swishy swoosh sylphs sylvan synced syndic synods synths syphon syrups syrupy syzygy tabard tabors
tacker tagger tahini talkie tallow tamale tamely tamers tampon tangly tanner tannic tannin tapirs
tapper tappet tarmac tarpon tarsal tarsus tartar tartly tasers taster tatami taters tatted tatter
tattle tauten tautly tawdry taxman teabag teasel teches techie techno tedium teensy teepee teeter
teethe temped tenets tenner tenons tenpin tensor tenter tenths tepees tercet termly tetchy tether
tetrad tetras thanes themed thence thongs thorax thrall threes thresh throes thrums thymus tibial
tibias ticker tidbit tidily tiding tiepin tiered tiffin tights tildes tilers tilled tiller timbre
tinful tingly tinily tinned tinpot tipoff tipper tippet tipple tiptop tirade tisane titans titbit
tithed tithes titter tittle toasty tocsin toddle toecap toeing toiler tomcat tomtit toners tonged
tonnes tooter toothy tootle topper toques torpid torpor torque torrid tortes tossup totted totter
touche toughs toupee tourer tousle towage towbar townie tracer trashy trebly trepan triads triage
tricep tricot trifid trikes trilby trimly triply triton trivet trivia troika trolly tropic trouts
troves truism truths tryout trysts tubers tubing tucker tufted tumour tumult tuneup turbid turbos
turbot tureen turfed turgid turner tushie tusked tusker tutted twangy tweedy tweeze twerps twiggy
twills twirly twisty twofer tympan typhus typify uglify ullage ulster umlaut unbend unbent unbind
unborn uncial unclad unclip unclog uncoil uncool uncurl undies undine undoes unduly unease unfree
unglue unhand unholy unhurt unisex unkept unknit unknot unlace unmade unmake unpick unread unripe
unsaid unseal unseat unsent unshod unsnap unsold unstop unsung untrod untuck unwary unwept unworn
unyoke upcast upends upland uppers upping uppity uprate uprear uprise uprose uprush upside upsize
uptake uptick uptime uptown upturn upwind uracil urbane uremia ureter urinal ursine usurer uterus
utopia uvular vagary vainly valise valour valuer vamped vaping vapour varlet vassal vector vegans
veggie veined vellum velour vended venial venous verged verger verily verity vernal versed verser
vertex vesper vestal vested vestry vetoes viably viands vicuna vilely vilify villus vinous virago
virgin visage viscid viscus vitals vivace vivify vizier vocals volute vomits voodoo votary votive
voyeur vulgar waggle wahine wailer waiver walkup wampum wangle wanner wanton wapiti warder warily
warmup warren wasabi washup waster wattle waxier waylay weaken wearer webbed webcam weblog wedgie
weeder weenie weensy weeper weepie weevil weirdo welkin welted welter wended wetted whaled whaler
whammy wheezy whelks whelps whence wherry whiled whiles whilom whilst whiner whinge whippy whirrs
whiten wholes whoops whoosh whorls widths wieldy wiener wifely wiggly wights wigwag wigwam wilful
wilier wiling wimple winder windup winger wining winker winkle winnow wisher withal wizens woeful
wolfed wonted wonton wooded woodsy wooers woofed woofer wowing wracks wraith wrasse wright wryest
xylene yahoos yakked yammer yapper yarned yarrow yawing yawner yeasts yeasty yeller yelper yeoman
yeomen yipped yippee yogini yokels youths yowled yuccas yuppie zander zanier zapper zeroed zeroes
zeroth zested zester zigged zinged zinger zinnia zircon zither zonked zounds zygote
