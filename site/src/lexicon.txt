# noun
ox/oxen ant arc bee cat cup day dog elm eye fox gem hat key map oak owl sea sky sun toy web bell
bird boat book cake crow door fern gift hand hill hour lake lamp leaf/leaves moon moth path poem
poet road rose ship song star tide tree wave wing wolf/wolves word wren year acorn angel apple
child/children clock cloud comet crown dream ember field flame ghost heart heron house lemon night
ocean orbit otter pearl raven river shore stone storm tiger voice whale wheel world anchor badger
bridge candle circle cousin desert engine father flower forest friend garden harbor island ladder
letter meadow mirror mother number pebble planet riddle secret shadow sister spiral valley violin
willow window balloon blossom brother compass crystal decimal dolphin equator feather firefly
glacier horizon journey lantern lullaby morning mystery orchard pancake penguin rainbow sparrow
teacher theorem daughter daydream elephant equation fountain fraction gardenia hedgehog keepsake
labrador magician moonbeam mountain notebook pendulum question raindrop sailboat seashell snowdrop
squirrel stranger traveler treasure umbrella universe wanderer windmill adventure afternoon
astronaut butterfly cathedral crocodile dandelion dragonfly footprint hourglass labyrinth orchestra
pineapple porcupine raspberry scarecrow shipwreck snowflake staircase sunflower telescope waterfall
whirlpool astronomer blackberry chandelier cloudburst dictionary grandchild/grandchildren greenhouse
hemisphere kingfisher lighthouse masquerade salamander sandcastle silhouette strawberry tambourine
typewriter watermelon wildflower woodpecker

# mass
air art dew fog ice ink jam joy tea dawn dusk dust fire gold hope love luck mist moss rain salt sand
snow time wind bread chaos frost grace grass grief honey light magic music peace smoke sugar truth
water autumn beauty coffee hunger memory sorrow summer velvet warmth winter wisdom wonder algebra
courage delight freedom gravity history jasmine silence thunder weather darkness daylight distance
eternity geometry infinity kindness laughter midnight patience twilight childhood chocolate
curiosity driftwood happiness lightning marmalade moonlight starlight stillness arithmetic
brightness friendship generosity loneliness melancholy philosophy springtime tenderness wanderlust

# name
pi Ada Eve June Mars Rome April Euler Orion Paris Venus Euclid Icarus Newton nobody Saturn
Hypatia Jupiter nothing October someone December Einstein everyone somebody Andromeda everybody
September something Archimedes Cassiopeia everything Pythagoras

# verb
do/did go/went bow die nap/napped nod/nodded sit/sat come/came fade fall/fell flow glow leap rest rise/rose
roam sigh soar stay swim/swam wait walk bloom dance drift float gleam laugh pause shine/shone
sleep/slept smile swirl waltz arrive ascend giggle linger listen return ripple shiver travel tumble
vanish wander flicker flutter glimmer glisten shimmer slumber sparkle stumble tremble twinkle
converge flourish hesitate meditate overflow reappear disappear evaporate hibernate oscillate
persevere pirouette sleepwalk effervesce somersault

# verb with an object
dig/dug hug/hugged use fear feel/felt find/found give/gave have/had hold/held keep/kept kiss lift
love make/made mend need seek/sought take/took want wear/wore adore bring/brought carry catch/caught
chase greet guard sense share touch trace weave/wove admire borrow cradle invent outrun/outran
praise rescue summon tickle cherish collect conjure embrace enchant imagine measure release welcome
astonish befriend describe discover encircle outshine/outshone surround accompany calculate
entertain outnumber recognize transform translate appreciate illuminate rediscover strengthen

# verb with or without an object
eat/ate fly/flew hum/hummed see/saw win/won bake burn call draw/drew grow/grew hear/heard
hide/hid melt open play read/read ring/rang sail sing/sang spin/spun turn begin/began break/broke
build/built climb count drink/drank learn leave/left paint write/wrote answer awaken change divide
follow forget/forgot gather notice recall unfold breathe explore scatter unravel continue dissolve
multiply remember celebrate improvise recollect accelerate understand/understood

# verb with or without a clause
say/said hope know/knew wish dream guess think/thought murmur believe confess pretend promise
suppose whisper complain speculate conjecture

# adjective
big dim dry icy new odd old red shy wet blue bold calm cold dark deep kind lost pale slow soft tiny
true vast warm wild wise amber brave empty giddy green happy lucky proud quiet round small sweet
young bright broken clever frozen gentle golden hidden hollow honest hungry little lonely silent
silver sleepy tender ancient crimson curious distant elegant endless eternal fragile perfect radiant
strange circular dazzling delicate fearless fleeting glorious infinite luminous peaceful restless
splendid beautiful boundless brilliant celestial enchanted forgotten imaginary invisible marvelous
wonderful bewildered delightful glittering impossible incredible iridescent irrational mysterious
ridiculous shimmering unfinished

# adverb
icily madly oddly sadly shyly boldly calmly easily gently gladly kindly slowly softly warmly wildly
blindly bravely eagerly happily proudly quietly sweetly swiftly brightly dreamily fiercely joyfully
secretly silently suddenly tenderly carefully curiously endlessly patiently perfectly wistfully
cheerfully faithfully fearlessly gracefully peacefully recklessly restlessly

# setting
now soon again later today forever someday tonight tomorrow meanwhile eventually

# location
here nearby outside overhead upstairs elsewhere somewhere downstream everywhere underwater

# frequency
also never often still always rarely seldom usually sometimes frequently

# degree
so too very quite almost rather utterly entirely strangely infinitely

# preposition
at by in on for from like near upon with above below under around behind beside beyond inside
within beneath without alongside underneath

# direction
to into past after along across before toward against through throughout

# interjection
O ah lo oh hey wow yes alas hush bravo hello eureka hooray goodbye farewell goodnight hallelujah

# subordinator
as if when since until while though unless because although whenever wherever

# conjunction
or and but yet

# modal
can may must will could might shall would should

# the
my no her his its our the your their

# each
one each that this every another

# several
six ten two both five four many nine eight seven these those three eleven twelve twenty fifteen
several fourteen thirteen countless seventeen

# object
me us her him them

# he
he she

# we
we they

# it
it

# you
you

# I
I

# am
am

# is
is

# are
are were

# was
was

# be
be

# not
not

# a
a

# an
an

# of
of

# how
how
