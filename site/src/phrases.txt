# The English that the grammar should accept, written out as phrases. grammar.tests checks that
# grammar.stet accepts these sentences and no others, so a change to one has to be made in both.
#
# A name that has a rule is a phrase. Any other stands for that word of the list, and for all that
# are tagged like it. A dash is a phrase with no words.

Sentence = alas Sentence | how Clause | and Scene | Scene | BareVerb
Scene = Clause | softly Clause | Setting Clause
Clause = Statement | alas Clause

# A verb agrees with its subject.
Statement = I AfterI | OneSubject AfterOne | ManySubject AfterMany
AfterI = am Negated OneComplement | was Negated OneComplement | Manner PlainVerb | AfterAnyone
AfterOne = is Negated OneComplement | was Negated OneComplement | Manner ThirdVerb | AfterAnyone
AfterMany = are Negated ManyComplement | Manner PlainVerb | AfterAnyone
AfterAnyone = Manner PastVerb | could Manner BareVerb | could not BareVerb
Manner = - | softly | never
Negated = - | not | never

# "She" is only ever a subject, and "me" never is.
OneSubject = she | it | Venus | OneThing | OneThing Aside
ManySubject = we | you | ManyThings | ManyThings Aside
Aside = of Governed | beneath Governed
Governed = ObjectPronoun | OneThing | ManyThings
ObjectPronoun = me | it | you | Venus
Object = ObjectPronoun | OneThing OfObject | ManyThings OfObject
OfObject = - | of Object

# A determiner agrees with its noun, and an article with the sound of the next word.
OneThing = DeterminedOne | Adjectives rain
ManyThings = DeterminedMany | Adjectives rivers
DeterminedOne = a river | a quiet Singular | an owl | an old Singular | each Singular
DeterminedOne = the Singular | the Adjectives rain
DeterminedMany = the Adjectives rivers | seven Adjectives rivers
Singular = Adjectives river | Adjectives owl
Adjectives = - | Adjective Adjectives
Adjective = quiet | old

# A verb has what it takes.
BareVerb = PlainVerb | be ManyComplement
PlainVerb = sleep Ending | find Object Ending | sing MaybeObject | know MaybeClause
ThirdVerb = sleeps Ending | finds Object Ending | sings MaybeObject | knows MaybeClause
PastVerb = slept Ending | found Object Ending | sang MaybeObject | knew MaybeClause
MaybeObject = Ending | Object Ending
MaybeClause = Ending | Statement

# A plural follows "are" or "be", and never "am", "is" or "was".
OneComplement = Quality | ObjectPronoun Ending | OneThing OfObject Ending
ManyComplement = OneComplement | ManyThings OfObject Ending
Quality = Adjective LateEnding | very Adjective LateEnding | here LateEnding | beneath Object Ending

# How comes before when, as in "she sleeps softly tonight".
Ending = LateEnding | softly LateEnding
LateEnding = Onward | Setting Onward
Setting = tonight | here
Onward = - | beneath Object Ending | toward Object Ending | and Scene | because Scene
