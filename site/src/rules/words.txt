ACE ACT ADD ADO ADS AFT AGE AGO AHA AID AIL AIM AIR ALE ALL ALP AMP AND ANT ANY APE APP APT ARC ARE
ARK ARM ART ASH ASK ASP ATE AUK AWE AWL AXE AYE BAA BAD BAG BAH BAN BAR BAT BAY BED BEE BEG BET BIB
BID BIG BIN BIO BIT BOA BOB BOG BOO BOP BOT BOW BOX BOY BRA BRO BUD BUG BUM BUN BUS BUT BUY BYE CAB
CAD CAM CAN CAP CAR CAT CAW COB COD COG CON COO COP COT COW COY CRY CUB CUD CUE CUP CUR CUT DAB DAD
DAM DAY DEN DEW DID DIE DIG DIM DIN DIP DOC DOE DOG DON DOT DRY DUB DUD DUE DUG DUO DYE EAR EAT EBB
EEL EGG EGO EKE ELF ELK ELM EMO EMU END EON ERA ERE ERR EVE EWE EYE FAD FAN FAR FAT FAX FED FEE FEN
FEW FEZ FIB FIG FIN FIR FIT FIX FLU FLY FOB FOE FOG FOP FOR FOX FRO FRY FUN FUR GAB GAG GAL GAP GAS
GAY GEL GEM GET GIG GIN GNU GOB GOD GOO GOT GUM GUN GUT GUY GYM HAD HAG HAM HAS HAT HAY HEM HEN HER
HEW HEX HEY HID HIM HIP HIS HIT HOB HOE HOG HOP HOT HOW HUB HUE HUG HUH HUM HUT ICE ICY ILK ILL IMP
INK INN ION IRE IRK ITS IVY JAB JAM JAR JAW JAY JET JIG JOB JOG JOT JOY JUG JUT KEG KEN KEY KID KIN
KIT KOI LAB LAD LAG LAM LAP LAW LAX LAY LEA LED LEE LEG LEI LET LID LIE LIP LIT LOB LOG LOO LOP LOT
LOW LUG LYE MAD MAN MAP MAR MAT MAW MAX MAY MEN MET MEW MID MIX MOB MOD MOM MOO MOP MOW MUD MUG MUM
NAB NAG NAP NAY NET NEW NIB NIL NIP NIT NOD NOR NOT NOW NUB NUN NUT OAF OAK OAR OAT ODD ODE OFF OFT OHM
OIL OLD ONE OPT ORB ORC ORE OUR OUT OWE OWL OWN PAD PAL PAN PAR PAT PAW PAY PEA PEE PEG PEN PEP PER PET
PEW PIE PIG PIN PIP PIT PLY POD POO POP POT PRO PRY PUB PUG PUN PUP PUT RAD RAG RAM RAN RAP RAT RAW RAY
RED REF REP REV RIB RID RIG RIM RIP ROB ROD ROE ROT ROW RUB RUE RUG RUM RUN RUT RYE SAC SAD SAG SAP
SAT SAW SAY SEA SEE SET SEW SHE SHY SIN SIP SIR SIS SIT SIX SKI SKY SLY SOB SOD SON SOP SOW SOY SPA
SPY STY SUB SUE SUM SUN SUP TAB TAD TAG TAN TAP TAR TAT TAX TEA TEE TEN THE THY TIC TIE TIN TIP TOE
TOM TON TOO TOP TOT TOW TOY TRY TUB TUG TUT TWO URN USE VAN VAT VET VEX VIA VIE VIM VOW WAD WAG WAN
WAR WAS WAX WAY WEB WED WEE WET WHO WHY WIG WIN WIT WOE WOK WON WOO WOW WRY YAK YAM YAP YAW YAY YEA
YEN YEP YES YET YEW YON YOU YUM ZAP ZEN ZIP ZOO

ABET ABLE ACES ACHE ACID ACME ACNE ACRE ACTS ADDS AFAR AGED AGES AHOY AIDE AIDS AILS AIMS AIRS AIRY
AJAR AKIN ALAS ALES ALLY ALMS ALOE ALPS ALSO ALTO AMEN AMID AMOK AMPS ANEW ANTE ANTS APES APEX APPS
AQUA ARCH ARCS AREA ARIA ARID ARKS ARMS ARMY ARTS ARTY ASKS ASPS ATOM ATOP AUKS AUNT AURA AUTO AVID
AVOW AWAY AWED AWES AWLS AWRY AXES AXIS AXLE BABE BABY BACK BADE BAGS BAIL BAIT BAKE BALD BALE BALL
BALM BAND BANE BANG BANK BANS BARB BARD BARE BARK BARN BARS BASE BASH BASK BASS BATH BATS BAWL BAYS
BEAD BEAK BEAM BEAN BEAR BEAT BEDS BEEF BEEN BEEP BEER BEES BEET BEGS BELL BELT BEND BENT BEST BETA
BETS BIAS BIBS BIDE BIDS BIKE BILE BILL BIND BINS BIRD BITE BITS BLED BLEW BLIP BLOB BLOC BLOG BLOT
BLOW BLUE BLUR BOAR BOAS BOAT BOBS BODE BODY BOGS BOIL BOLD BOLT BOMB BOND BONE BONY BOOK BOOM BOON
BOOR BOOS BOOT BOPS BORE BORN BOSS BOTH BOTS BOUT BOWL BOWS BOYS BRAG BRAN BRAT BRAY BRED BREW BRIE
BRIG BRIM BROW BUCK BUDS BUFF BUGS BULB BULK BULL BUMP BUNK BUNS BUOY BURN BURP BURY BUSH BUST BUSY
BUYS BUZZ BYTE CABS CADS CAFE CAGE CAKE CALF CALL CALM CAME CAMP CAMS CANE CANS CAPE CAPS CARD CARE
CARP CARS CART CASE CASH CASK CAST CATS CAVE CAWS CEDE CELL CENT CHAP CHAR CHAT CHEF CHEW CHIC CHIN
CHIP CHOP CHOW CHUG CHUM CITE CITY CLAD CLAM CLAN CLAP CLAW CLAY CLEF CLIP CLOD CLOG CLOP CLOT CLUB
CLUE COAL COAT COAX COBS CODA CODE CODS COGS COIL COIN COLA COLD COLT COMA COMB COME CONE CONS COOK
COOL COOP COOS COOT COPE COPS COPY CORD CORE CORK CORN COST COSY COTS COUP COVE COWL COWS COZY CRAB
CRAG CRAM CREW CRIB CROP CROW CUBE CUBS CUES CUFF CULT CUPS CURB CURD CURE CURL CURS CURT CUSP CUTE
CUTS DABS DADO DADS DAFT DAIS DALE DAME DAMP DAMS DANK DARE DARK DARN DART DASH DATA DATE DAUB DAWN
DAYS DAZE DEAD DEAF DEAL DEAN DEAR DEBT DECK DEED DEEM DEEP DEER DEFT DEFY DELI DELL DEMO DENS DENT
DENY DESK DIAL DICE DIED DIES DIET DIGS DILL DIME DIMS DINE DING DINS DINT DIPS DIRE DIRT DISC DISH
DISK DIVA DIVE DOCK DOCS DODO DOER DOES DOFF DOGS DOLE DOLL DOLT DOME DONE DONS DOOM DOOR DOPE DORM
DOSE DOTE DOTS DOUR DOVE DOWN DOZE DRAB DRAG DRAM DRAT DRAW DREW DRIP DROP DRUG DRUM DUAL DUBS DUCK
DUCT DUDS DUEL DUES DUET DUKE DULL DULY DUMP DUNE DUNG DUNK DUOS DUPE DUSK DUST DUTY DYED DYES EACH
EARL EARN EARS EASE EAST EASY EATS EBBS ECHO EDDY EDGE EDGY EDIT EELS EGGS EGOS ELKS ELMS ELSE EMIR
EMIT EMUS ENDS ENVY EONS EPIC ERAS ERRS EVEN EVER EVES EVIL EWES EXAM EXIT EYED EYES FACE FACT FADE
FADS FAIL FAIR FAKE FALL FAME FANG FANS FARE FARM FAST FATE FATS FAWN FEAR FEAT FEED FEEL FEES FEET
FELL FELT FEND FENS FERN FETA FEUD FIBS FIGS FILE FILL FILM FIND FINE FINS FIRE FIRM FIRS FISH FIST
FITS FIVE FIZZ FLAG FLAN FLAP FLAT FLAW FLAX FLEA FLED FLEE FLEW FLEX FLIP FLIT FLOE FLOG FLOP FLOW
FLUE FLUX FOAL FOAM FOBS FOES FOGS FOIL FOLD FOLK FOND FONT FOOD FOOL FOOT FORD FORE FORK FORM FORT
FOUL FOUR FOWL FRAY FREE FRET FROG FROM FUEL FULL FUME FUND FUNK FURL FURS FURY FUSE FUSS FUZZ GAGS
GAIN GAIT GALA GALE GALL GALS GAME GANG GAPE GAPS GARB GASH GASP GATE GAVE GAZE GEAR GELS GEMS GENE
GENT GERM GETS GIFT GIGS GILD GILL GILT GINS GIRD GIRL GIST GIVE GLAD GLEE GLEN GLIB GLOW GLUE GLUM
GLUT GNAT GNAW GNUS GOAD GOAL GOAT GODS GOES GOLD GOLF GONE GONG GOOD GOOF GORE GORY GOWN GRAB GRAM
GRAN GRAY GREW GREY GRID GRIM GRIN GRIP GRIT GROW GRUB GULF GULL GULP GUMS GUNS GURU GUSH GUST GUTS
GUYS GYMS HACK HAGS HAIL HAIR HAKE HALE HALF HALL HALO HALT HAMS HAND HANG HARD HARE HARK HARM HARP
HART HASH HATE HATS HAUL HAVE HAWK HAZE HAZY HEAD HEAL HEAP HEAR HEAT HEED HEEL HEFT HEIR HELD HELM
HELP HEMP HEMS HENS HERB HERD HERE HERO HERS HEWS HIDE HIGH HIKE HILL HILT HIND HINT HIPS HIRE HISS
HITS HIVE HOAX HOBS HOES HOGS HOLD HOLE HOLY HOME HONE HONK HOOD HOOF HOOK HOOP HOOT HOPE HOPS HORN
HOSE HOST HOUR HOWL HUBS HUES HUFF HUGE HUGS HULA HULK HULL HUMP HUMS HUNG HUNK HUNT HURL HURT HUSH
HUSK HUTS HYMN IBEX IBIS ICED ICES ICON IDEA IDLE IDLY IDOL IMPS INCH INFO INKS INKY INNS INTO IONS
IOTA IRIS IRKS IRON ISLE ITCH ITEM JABS JACK JADE JAIL JAMS JARS JAWS JAYS JAZZ JEEP JEER JEST JETS
JIBE JIGS JINX JIVE JOBS JOGS JOIN JOKE JOLT JOTS JOYS JUDO JUGS JUMP JUNK JURY JUST JUTS KALE KEEL
KEEN KEEP KEGS KELP KEPT KEYS KICK KIDS KILL KILN KILO KILT KIND KING KISS KITE KITS KIWI KNEE KNEW
KNIT KNOB KNOT KNOW LABS LACE LACK LACY LADS LADY LAGS LAID LAIN LAIR LAKE LAMB LAME LAMP LAND LANE
LAPS LARD LARK LASH LASS LAST LATE LAUD LAVA LAWN LAWS LAYS LAZE LAZY LEAD LEAF LEAK LEAN LEAP LEEK
LEER LEFT LEGS LEND LENS LENT LESS LEST LETS LEVY LIAR LICE LICK LIDS LIED LIEN LIES LIFE LIFT LIKE
LILT LILY LIMB LIME LIMP LINE LINK LINT LION LIPS LISP LIST LIVE LOAD LOAF LOAM LOAN LOBE LOBS LOCH
LOCK LODE LOFT LOGO LOGS LOIN LOLL LONE LONG LOOK LOOM LOON LOOP LOOT LOPE LOPS LORD LORE LOSE LOSS
LOST LOTS LOUD LOUT LOVE LOWS LUCK LUGS LULL LUMP LUNG LURE LURK LUSH LUTE LYNX LYRE MACE MADE MAID
MAIL MAIM MAIN MAKE MALE MALL MALT MANE MANY MAPS MARE MARK MARS MART MASH MASK MASS MAST MATE MATH
MATS MAUL MAWS MAZE MEAD MEAL MEAN MEAT MEEK MEET MELD MELT MEMO MEND MENU MEOW MERE MESA MESH MESS
MEWS MICA MICE MILD MILE MILK MILL MIME MIND MINE MINI MINK MINT MIRE MISS MIST MITE MITT MOAN MOAT
MOBS MOCK MODE MODS MOLD MOLE MOLT MOMS MONK MOOD MOON MOOR MOOS MOOT MOPE MOPS MORE MOSS MOST MOTE MOTH
MOVE MOWN MOWS MUCH MUCK MUGS MULE MULL MUMS MUSE MUSH MUSK MUST MUTE MUTT MYTH NABS NAGS NAIL NAME
NAPE NAPS NAVE NAVY NEAP NEAR NEAT NECK NEED NEON NERD NEST NETS NEWS NEWT NEXT NIBS NICE NICK NIGH
NINE NIPS NITS NODE NODS NONE NOOK NOON NOPE NORM NOSE NOSY NOTE NOUN NOVA NULL NUMB NUNS NUTS OAFS
OAKS OARS OATH OATS OBEY OBOE ODDS ODES ODOR OGLE OGRE OHMS OILS OILY OINK OKAY OKRA OMEN OMIT ONCE
ONES ONLY ONTO ONUS OOPS OOZE OPAL OPEN OPTS OPUS ORAL ORBS ORCA ORCS ORES OUCH OURS OUST OUTS OVAL
OVEN OVER OWED OWES OWLS OWNS OXEN PACE PACK PACT PADS PAGE PAID PAIL PAIN PAIR PALE PALL PALM PALS
PANE PANG PANS PANT PARE PARK PART PASS PAST PATE PATH PATS PAVE PAWN PAWS PAYS PEAK PEAL PEAR PEAS
PEAT PECK PEEK PEEL PEEP PEER PEGS PELT PENS PENT PERK PERM PERT PESO PEST PETS PEWS PICK PIED PIER
PIES PIGS PIKE PILE PILL PINE PING PINK PINS PINT PIPE PIPS PITA PITH PITS PITY PLAN PLAY PLEA PLOD
PLOP PLOT PLOW PLOY PLUG PLUM PLUS PODS POEM POET POKE POLE POLL POLO POMP POND PONY POOL POOR POPE
POPS PORE PORK PORT POSE POSH POST POSY POTS POUR POUT PRAM PRAY PREP PREY PRIM PROD PROM PROP PROS
PROW PUBS PUCK PUFF PUGS PULL PULP PUMA PUMP PUNK PUNS PUNT PUNY PUPS PURE PURR PUSH PUTS PUTT PYRE
QUAY QUIP QUIT QUIZ RACE RACK RAFT RAGE RAGS RAID RAIL RAIN RAKE RAMP RAMS RANG RANK RANT RAPS RAPT
RARE RASH RASP RATE RATS RAVE RAYS RAZE READ REAL REAM REAP REAR REDO REDS REED REEF REEK REEL REFS
REIN RELY REND RENT REPS REST REVS RIBS RICE RICH RIDE RIDS RIFE RIFT RIGS RILE RILL RIME RIMS RIND
RING RINK RIOT RIPE RIPS RISE RISK RITE ROAD ROAM ROAN ROAR ROBE ROBS ROCK RODE RODS ROLE ROLL ROMP
ROOF ROOK ROOM ROOT ROPE ROSE ROSY ROTA ROTE ROTS ROUT ROVE ROWS RUBS RUBY RUDE RUES RUFF RUGS RUIN
RULE RUMP RUNE RUNG RUNS RUNT RUSE RUSH RUST RUTS SACK SACS SAFE SAGA SAGE SAGS SAID SAIL SAKE SALE
SALT SAME SAND SANE SANG SANK SAPS SARI SASH SATE SAVE SAWS SAYS SCAB SCAM SCAN SCAR SCAT SEAL SEAM
SEAR SEAS SEAT SECT SEED SEEK SEEM SEEN SEEP SEER SEES SELF SELL SEND SENT SETS SEWN SEWS SHAM SHED
SHIN SHIP SHOD SHOE SHOO SHOP SHOT SHOW SHUN SHUT SICK SIDE SIFT SIGH SIGN SILK SILL SILO SILT SINE
SING SINK SINS SIPS SIRE SIRS SITE SITS SIZE SKEW SKID SKIM SKIN SKIP SKIS SKIT SLAB SLAM SLAP SLAT
SLAW SLAY SLED SLEW SLID SLIM SLIP SLIT SLOB SLOE SLOG SLOP SLOT SLOW SLUG SLUM SLUR SMOG SMUG SNAG
SNAP SNIP SNOB SNOT SNOW SNUB SNUG SOAK SOAP SOAR SOBS SOCK SODA SOFA SOFT SOIL SOLD SOLE SOLO SOME
SONG SONS SOON SOOT SOPS SORE SORT SOUL SOUP SOUR SOWN SOWS SPAN SPAR SPAS SPAT SPED SPIN SPIT SPOT
SPRY SPUD SPUN SPUR STAB STAG STAR STAT STAY STEM STEP STEW STIR STOP STOW STUB STUD STUN SUBS SUCH
SUDS SUED SUES SUET SUIT SULK SUMS SUNG SUNK SUNS SUPS SURE SURF SWAB SWAM SWAN SWAP SWAT SWAY SWIM
SWUM TABS TACK TACO TACT TAGS TAIL TAKE TALC TALE TALK TALL TAME TAMP TANG TANK TANS TAPE TAPS TARE
TARN TARO TARP TARS TART TASK TAUT TAXI TEAK TEAL TEAM TEAR TEAS TECH TEEM TEEN TEES TELL TEMP TEND
TENS TENT TERM TERN TEST TEXT THAN THAT THAW THEE THEM THEN THEY THIN THIS THOU THUD THUG THUS TICK
TICS TIDE TIDY TIED TIER TIES TIFF TILE TILL TILT TIME TINE TINS TINT TINY TIPS TIRE TOAD TOED TOES
TOFU TOGA TOIL TOLD TOLL TOMB TOME TOMS TONE TONG TONS TOOK TOOL TOOT TOPS TORE TORN TORT TOSS TOTE
TOTS TOUR TOUT TOWN TOWS TOYS TRAM TRAP TRAY TREE TREK TRIM TRIO TRIP TROD TROT TRUE TSAR TUBA TUBE
TUBS TUCK TUFT TUGS TUNA TUNE TURF TURN TUSK TUTU TWIG TWIN TWOS TYPE UGLY UNDO UNIT UNTO UPON URGE
URNS USED USER USES VAIN VALE VANE VANS VARY VASE VAST VATS VEAL VEER VEIL VEIN VEND VENT VERB VERY
VEST VETO VETS VIAL VIBE VICE VIES VIEW VILE VINE VISA VISE VOID VOLE VOLT VOTE VOWS WADE WADS WAFT
WAGE WAGS WAIF WAIL WAIT WAKE WALK WALL WAND WANE WANT WARD WARE WARM WARN WARP WARS WART WARY WASH
WASP WATT WAVE WAVY WAXY WAYS WEAK WEAN WEAR WEBS WEDS WEED WEEK WEEP WEFT WEIR WELD WELL WELT WEND
WENT WEPT WERE WEST WETS WHAT WHEN WHEY WHIM WHIP WHIR WHOM WICK WIDE WIFE WIGS WILD WILE WILL WILT
WILY WIND WINE WING WINK WINS WIPE WIRE WIRY WISE WISH WISP WITH WITS WOES WOKE WOKS WOLF WOMB WOOD
WOOF WOOL WOOS WORD WORE WORK WORM WORN WOVE WOWS WRAP WREN WRIT YAKS YAMS YANK YAPS YARD YARN YAWN
YEAR YELL YELP YETI YEWS YOGA YOKE YOLK YORE YOUR YOWL ZANY ZAPS ZEAL ZERO ZEST ZINC ZIPS ZONE ZOOM
ZOOS

ABOUT ABOVE ACTOR ADORE AFTER AGAIN AGENT AISLE ALARM ALERT ALIEN ALIKE ALIVE ALOFT ALONE ALONG
ALOUD ALTAR ALTER AMBER AMBLE AMPLE ANGEL ANGER ANGLE APART APPLE APRON ARENA ARISE AROMA AROSE
ARROW ASIDE ASTER ATLAS ATONE ATTIC AWAKE AWARE BAKER BASIN BATHS BEACH BEADS BEAMS BEANS BEARD
BEARS BEAST BEATS BEGAN BEGIN BELLS BELOW BENCH BERRY BIRCH BIRDS BLACK BLADE BLAME BLANK BLAST
BLAZE BLEAT BLEND BLINK BLOCK BLOOM BOARD BOAST BOATS BONES BOOKS BOOTS BOWLS BRAIN BRAKE BRAND
BRASS BRAVE BREAD BREAK BRICK BRIDE BRING BROAD BROOM BROWN BRUSH CABIN CABLE CAKES CAMEL CANOE
CAPER CARDS CARES CARGO CAROL CARRY CARTS CARVE CATCH CATER CAUSE CEDAR CHAIN CHAIR CHALK CHARM
CHART CHASE CHEAP CHEAT CHEER CHESS CHEST CHILD CHIME CHINS CIDER CLAIM CLAMP CLASP CLASS CLAWS
CLEAN CLEAR CLIMB CLOCK CLOSE CLOTH CLOUD CLOWN COAST COATS COCOA COMET CONES CORAL CORDS COUCH
COUNT COURT COVER CRAFT CRANE CRATE CRAWL CREAM CREEP CREST CRISP CROSS CROWD CROWN CRUMB CRUST
CURVE DAISY DANCE DARES DARTS DATES DEALS DEARS DECAL DELTA DENIM DIALS DIARY DINER DITCH DOLLS
DOORS DOZEN DOZES DRAFT DRAIN DRAKE DRAMA DRAPE DRAWN DRAWS DREAD DREAM DRESS DRIFT DRINK DRIPS
DRIVE DRONE DROPS EARLS EARLY EARNS EARTH EASEL EATEN EATER EAVES EDITS ELBOW ELDER EMBER EMITS
EMPTY ENTER EQUAL EVENT FABLE FAINT FAIRY FALLS FEAST FENCE FERNS FIELD FIERY FIRST FLAME FLAPS
FLARE FLEAS FLEET FLOAT FLOCK FLOOD FLOOR FLOUR FLOWS FLUTE FORGE FRAME FRESH FRONT FROST FRUIT
GAMES GATES GHOST GIANT GLARE GLASS GLEAM GLIDE GLOBE GLOVE GOATS GOOSE GRACE GRADE GRAIN GRAND
GRAPE GRASS GRATE GREAT GREEN GREET GROAN GROOM GROUP GROVE GUARD GUEST HABIT HALLS HAPPY HARES
HASTE HATCH HAVEN HEAPS HEARS HEART HEATS HEDGE HELLO HERON HINGE HOLES HOMES HONEY HORSE HOTEL
HOUND HOUSE HUMAN IDEAL IMAGE INLET INNER IRATE IVORY JELLY JEWEL KEEPS KNEAD KNEEL KNIFE KNITS
KNOCK LABEL LACED LADLE LAGER LAIRS LAMPS LANCE LANES LAPEL LAPSE LARGE LASER LATCH LATER LAUGH
LAYER LEADS LEAPS LEARN LEASE LEAST LEAVE LEDGE LEMON LEVEL LEVER LIGHT LILAC LIMES LINEN LINER
LINES LIONS LIVER LODGE LOOMS LOOPS LOOSE LOOTS LOWER LUCKY LUNAR LUNCH MADAM MAGIC MANES MANOR
MAPLE MARCH MATCH MATES MEALS MEATS MEDAL MEETS MELON METAL METER MILES MINED MINER MITES MODEL
MONEY MONTH MOONS MOORS MOOSE MOTEL MOTOR MOUNT MOUSE MOUTH MUSIC NAMES NERVE NESTS NEVER NIGHT
NOBLE NOISE NORTH NOSES NOTES NOVEL NURSE OCEAN OFTEN OLIVE ONION OPERA ORBIT ORDER ORGAN OTHER
OTTER OUTER OVENS OWNER PAINT PAIRS PALES PANEL PANES PANTS PAPER PARSE PARTS PARTY PASTA PASTE
PATCH PAUSE PEACE PEACH PEALS PEARL PEARS PEDAL PEEKS PEELS PERCH PESTS PETAL PIANO PIECE PILES
PILOT PINES PLACE PLAIN PLANE PLANK PLANS PLANT PLATE PLEAD PLEAT PLOTS POINT POLAR POLES POOLS
PORCH PORES PORTS POSTS POUND POWER PRESS PRICE PRIDE PRIME PRINT PRIZE PROSE PROUD PROWL PURRS
PURSE QUEEN QUEST QUIET QUILT RADAR RADIO RAILS RAINS RAISE RANCH RANGE RATES RAVEN REACH REACT
READS READY REALM REAPS REBUT RECAP REELS REFER REGAL RELAX RELAY REMIT RENTS REPAY RESIN RESTS
REVEL RIDES RIDGE RIGHT RINSE RIPEN RISEN RIVER ROADS ROAST ROBIN ROOFS ROOMS ROOST ROOTS ROPES
ROSES ROUND ROUTE ROYAL RULER SAILS SAINT SALAD SALES SAUCE SCALE SCARE SCARF SCENE SCENT SCONE
SCORE SCRAP SEALS SEATS SENSE SERVE SHADE SHAKE SHAPE SHARE SHARK SHARP SHEAR SHEEP SHEET SHELF
SHELL SHINE SHIRT SHORE SHORT SHOUT SIREN SKATE SLANT SLAPS SLATE SLEEK SLEEP SLEET SLEPT SLICE
SLIDE SLIME SLIPS SLOOP SLOPE SLOTH SLOTS SMALL SMART SMILE SMOKE SNACK SNAIL SNAKE SNAPS SNARE
SNEAK SNIPS SNOOP SNORE SNORT SOFAS SOLAR SOLID SORTS SOUND SOUTH SPACE SPADE SPANS SPARE SPARK
SPEAK SPEAR SPEED SPELL SPEND SPICE SPINE SPINS SPIRE SPITE SPLIT SPOOL SPOON SPORE SPORT SPOTS
SPOUT STACK STAGE STAIN STAIR STAKE STALE STALK STALL STAMP STAND STARE STARS START STATE STEAL
STEAM STEEL STEEP STEER STEMS STEPS STERN STICK STILL STING STINK STOLE STONE STOOD STOOL STOOP
STOPS STORE STORK STORM STORY STOVE STRAP STRAW STRAY STRIP STUDY SUGAR SUNNY SWAPS SWARD SWARM
SWEAT SWEEP SWEET SWIFT SWING SWORD TABBY TABLE TAILS TALES TAPER TAPES TASTE TEACH TEAMS TEARS
TEEMS THING THINK THORN THOSE THREE THROW TIDES TIGER TILES TIMER TIMES TIRED TOAST TODAY TONES
TOOLS TORCH TOTAL TOUCH TOWEL TOWER TRACE TRACK TRADE TRAIL TRAIN TRAMS TRAPS TREAD TREAT TREES
TREND TRIAL TRIBE TRICK TRIED TRIPS TROUT TRUCK TRUNK TRUST TRUTH TUBER TULIP TURNS TWINE TWIRL
TWIST UNDER UNTIL UPPER UPSET VALUE VAPOR VERSE VISIT VOICE WAGON WALLS WARDS WARPS WARTS WASTE
WATCH WATER WEAVE WHALE WHEAT WHEEL WHERE WHILE WHIRL WHITE WHOLE WORDS WORLD WORTH WOVEN WRITE
WRONG YARNS YAWNS YEAST YOUNG ZEBRA

ASLEEP BASKET CARPET CASTLE CELLAR CORNER CRADLE DIAPER DINNER DRAWER DREAMS FALLEN FLOORS FLOWER
GARDEN GENTLE KETTLE KITTEN LADDER LETTER LISTEN LOCKET MANTEL MEADOW MIRROR MITTEN PANTRY PARLOR
PILLOW PLANET POCKET POUNCE PURRED READER REPAID REWARD RIBBON SALMON SAUCER SECRET SILENT SILVER
SLEEPS SLEEPY SLOOPS SNOOPS SNOOZE SPIRAL SPOOLS SPOONS STAIRS STREAM STRING TANGLE TEAPOT THREAD
TUMBLE UPSIDE WINDOW WINTER

BLANKET CUSHION DELIVER DESSERT DOORWAY GRAVITY KITCHEN LANDING LANTERN LIBRARY REVILED REWARDS
SLUMBER WHISKER

DESSERTS STRESSED
