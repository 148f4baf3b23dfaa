CREPT WOE, DAM HIVES, GEARS TOP, SAP PAVES, LAD MOOSE, WANTS BIB, GEL SWEET
PAL CROPS, OILED TAP, SIN BLOAT, CUE TENTS, SHY PLUGS, APART GUY, BOUTS NOR
WARPS JOG, LOP IDLES, HEFTY DAB, TWEED ASK, OPERA FEE, RAT RULED, BUD HANGS
TAB WAFER, ROUGH WHY, LIMPS SUE, YET WAFER, OAF LIKED, TRUCE RYE, NOSED CUP
DID KNOLL, DRAPE DOG, VIRUS ROW, BIG OTHER, GOATS BUT, HAM CLUES, CEASE PIG
CUT BOLTS, MAR ROOFS, FUR COURT, RIDGE RIP, WIG MUCKS, ERR CARTS, IVY TWEAK
YEARN DUB, DOZES HER, WAR LUNAR, COAST WAG, COT BOUND, FORTS PAN, AIM SHADE
RAKES RYE, AIR SATIN, GUT SATIN, PAD LEAFY, NAB WAIST, TOO NURSE, HOW ROOMS
HIM SNOWS, SAG TAMES, FADES ARM, RUG MOTTO, NOT PACKS, TIP CLAIM, ACE WANDS
MIX OLDER, HIM SHUNS, ANY SPITE, KEELS SET, LURKS WET, FRY TOTEM, ROD DUNES
LAD NOISY, WOODS BIT, HEIRS DUG, PUP SHAPE, NUT COPED, THAWS VIA, MITTS AND
GAP NURSE, LOW TIERS, DOING EAR, TAB FAKER, NOW ERUPT, RIM APRON, PLUSH NET
OWN WEARS, TOP LISTS, FREED MAN, GAP CRUMB, KIT LAYER, WROTE SAG, RURAL PAL
MOM PHASE, LEG SILLY, HAT SAVER, CARED SUN, WOO POSTS, FAR WAXED, CHATS LAP
WON MATED, ZEROS SOD, WIN HORDE, BROWS DYE, APT AMPLE, GUM BOUND, NAP HOOTS
PEG DOOMS, GREET PUT, SHY STUNT, RIM GNOME, RAZED PUB, RUM GRIEF, CRANK TOW
PUMPS GAS, BOY MOTEL, LAZED WHO, PLY TESTS, WAS DROOP, NIP MINCE, RIP DOUSE
PUP CHIDE, IRK TOMES, NOSED DOG, OTTER RYE, CROWN WIG, PER GREEN, FLOGS AWE
MIX CREPT, MUD GOOSE, ROMPS DAD, YOU STUDS, COY HOMES, DOVES PAW, CLAMS GEM
RUN MONEY, LIP BORED, FAR COLON, NAB FLARE, LIT HATES, DUPES MOO, EAGER PUB
FAN FRAUD, FAR PANEL, APE VESTS, DOVES DUO, TRAPS BUN, DAD PAVES, MOP SINGE
FOE MOODS, PAWED LAY, CHATS NOD, GEL THREE, HOTEL PEA, HEIST VEX, MAR FILES
PALED PUN, TAKER MAP, EWE GENES, WHY COMES, SIN WEEPS, LOT PLOWS, ROW AMONG
CACHE PLY, POKER PAD, ACHES ASK, FUN MATCH, TAPED DAD, TEACH ORE, ROMPS ORB
CHOSE BAR, LAY MOWER, VISAS ZOO, MIXES PET, POD ROAMS, HOE SEEDY, WOE URGES
LAY MENUS, SIX RAKES, HUM ALIGN, DUG ALIVE, BUS WEANS, LOW JUROR, SWEET HOW
GLOSS FIG, WIT TESTS, FREED JUT, FLU TOWEL, WIN PULPS, NAB WEEKS, CAVED ALE
THE ASHES, TIE ALTER, FOX YOKES, HEAVY YAM, CAFES CAP, HUG JUICE, WOE WREAK
END CURSE, SHIPS OPT, BASKS POD, ENDED INK, DRONE WHO, DAB TICKS, MID TAMER
PEARL DAD, OPTED MAY, DUG FAINT, LAY LOGOS, LAX FLATS, RAW PINES, MAD MOLTS
HERON JIG, OWE HEALS, WAXES SEW, SULKS FOX, PIT SANER, MIX PLUMS, TIARA MEN
SMACK SKY, MID HOUND, SINKS BAD, MOP NURSE, MOP KNEES, PUP PRIES, CUE WIRES
SINGS TWO, PIN POSES, PAT LAPEL, CHARS CUP, LET DRAWS, WIG VOTED, BARON HAM
SAG FADES, GOOFS BAN, WAR FLUID, PRINT GUY, FED BARDS, DARES JOT, LYING TOY
BUY FOYER, HIGHS JAB, TOUGH ROB, AGO CHAIN, SHAWL EYE, STOUT PRY, EDGED TOT
GOD REEFS, TUG PEACE, NAMED DIP, DRAKE HAT, FAN WANED, SPURN TIN, BEE MOIST
MUD EGGED, ACT CLOUD, INK PIPED, LIT FORTS, MOW MOODS, GAMES ILL, ORE SCALE
OIL RENTS, SNARE WOO, DOG RILES, ANT MOUTH, ZONED DAY, DRONE THY, FLOSS MAP
BOOKS MET, LUNCH TAP, RESET WOW, TEA BARON, SIR SKULL, AID TOOLS, CITED WHO
MURAL JAY, ORDER ELK, RUNNY FIN, NET MUTES, GREET NAP, KINGS FOR, SPEWS FEW
RIG FOAMY, SAW PLANS, STOWS NAG, HOG CENTS, DUO DRUMS, WADER OAK, RID MINES
SLANT TIN, FOG MUTED, RAP LEAKS, DON SLURS, CAR TAKES, JAM WHIFF, MORSE POD
CORKS LEG, SCARY SAG, ZAP NIFTY, DROWN KEY, GOD HEIST, TEA PANES, RAT SOFAS
ALE HINTS, RACES GYM, BAT HYPES, FROZE SLY, CUB BOUND, WED GOWNS, BONED PUB
WHO VIPER, COG MURAL, WIG DEMON, CON MUTES, MARKS PUB, WRY FLOCK, LEAVE FEW
SIGHS SPA, BED FOODS, TREND FIT, STAND WET, ASK LURCH, WANES ORB, STICK PAY
ART PROUD, CREAK HOG, PLODS RAN, SLICK BAG, WAVES EAT, TRY FLIRT, JAM ROBED
BLEED GUY, EYE CRIED, PEACE GET, YELLS SON, FAKER TOE, VET FOYER, FOG QUILL
RIVET DOE, AIL ASKED, STALL HUE, GIG DAMES, BAG HURTS, SIT PANGS, STILL PIE
TRUCE SAW, SMACK TAX, DUMPS HEW, WIG BUNNY, YAM COPED, PIN BACON, LOFTS BAR
TAG BABES, DEEDS DUG, NOR SWATS, BAR AIRED, BORED SEE, BURNS BAG, SIR RACER
HUG COPED, WHO SHIPS, GREAT SOW, TRIBE SAW, SIDED ROB, GAINS JUT, SHEEP PAW
FARES OWE
