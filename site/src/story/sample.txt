Chapter Nine

Ruth had wrapped half of their mother’s glasses before she noticed the four dents in the carpet.
“Tom, where is the piano?”
“It’s being tuned.”
“They come to the house to tune them,” said Ruth.
Tom took an interest in a roll of tape. “It was very out of tune, honestly.”
The back door banged, and Ida came in with a seed cake.
“I saw the van, dear,” she said. “Tuesday, it was. Two lovely men.”
“Tuesday was the funeral.”
“It was the only day they had.”
“I’ll put the kettle on, dear,” said Ida, and went out.
“How much, exactly?” Ruth asked.
“Four hundred. Probably three, after the van.”
“Mother paid for that piano for eleven years.”
“Honestly, nobody’s played it since you left.”
A glass rolled off the newspaper and across the floor, in no hurry.
“You never even rang on Sundays.”
“That isn’t fair.”
“No. I suppose it isn’t.”

* * *

By midnight the boxes stood three deep in the hall, and the rain had got into the porch.
“Are you awake?”
“No,” said Tom, from the stairs.
Ruth sat down on the step below him. “Mother kept a list, you know. Who was to have what. Exactly which spoons.”
“Who got the piano?”
“Guess.”
“You, probably.”
“Guess again.”
“The chapel.”
“She hated the chapel.”
“She hated the organist.”
“It was you.”
Tom said nothing.
“She wrote that you’d sell it, and I wasn’t to mind.”
“And do you?” he asked. “Honestly?”
“Exactly as much as Mother thought I would.”
Something was pushed under the front door, in foil.
“It’s only the rest of the cake, dear,” called Mrs. Pell. “Lovely with a bit of butter. Is that the kettle?”
