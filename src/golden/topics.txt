# marriage
How many times have you been married? Only twice.
  They have been married only twice.
Where did you last get married? At the coronation.
  The latest wedding was at the coronation.
After a wedding at the coronation, how long did the marriage last? For about ten minutes.
  That marriage lasted for about ten minutes.
Who did your ex run off with? My mother.
  Their ex ran off with their mother.
# prison
How many times have you been to prison? Only twice.
  They have been to prison only twice.
What did you steal, to end up in prison? The family tortoise.
  They were put away for stealing the family tortoise.
Who did you share a cell with? My mother.
  Their cellmate was their mother.
When did you and your mother get out of prison? Last Christmas.
  They and their mother got out last Christmas.
# karaoke
How many times have you done karaoke? Only twice.
  They have done karaoke only twice.
Who did you sing your last duet with? My mother.
  They sang a duet with their mother.
How long did you and your mother hold the last note? For about ten minutes.
  The last note was held for about ten minutes.
Why did you give up singing? For love.
  They gave up singing for love.
# home
Who do you live with? My mother.
  They live with their mother.
Where does your mother sleep? At the coronation.
  Their mother sleeps at the coronation.
What did you and your mother last fall out over? The family tortoise.
  There was a row with their mother over the family tortoise.
How long did you sulk about the family tortoise? For about ten minutes.
  Afterwards they sulked for about ten minutes.
# selling
What was the last thing you sold? The family tortoise.
  The last thing they sold was the family tortoise.
Who on earth bought the family tortoise from you? My mother.
  The buyer was their mother.
Where did you meet your mother for the handover? At the coronation.
  The handover took place at the coronation.
Why did you part with the family tortoise? For love.
  They parted with the family tortoise for love.
# crying
When did you last cry? Last Christmas.
  They last cried last Christmas.
Why were you crying last Christmas? For love.
  Apparently they were crying for love.
Who came to dry your tears? My mother.
  Their tears were dried by their mother.
What did your mother give you, to cheer you up? The family tortoise.
  To cheer them up, their mother gave them the family tortoise.
# holidays
Where did you spend your last holiday? At the coronation.
  They spent their last holiday at the coronation.
How long did you stay at the coronation? For about ten minutes.
  They stayed there for about ten minutes.
What did you bring back as a souvenir? The family tortoise.
  Their souvenir was the family tortoise.
How many times have you been stopped at customs? Only twice.
  Customs have stopped them only twice.
# cooking
What was the last thing you put in the oven? The family tortoise.
  The last thing they put in the oven was the family tortoise.
How long did you bake the family tortoise? For about ten minutes.
  They baked the family tortoise for about ten minutes.
Who did you serve the family tortoise to? My mother.
  Then they served the family tortoise to their mother.
Why would you do that to your mother? For love.
  They did this for love.
# fears
What are you most afraid of? The family tortoise.
  Their greatest fear is the family tortoise.
When did you first become afraid of the family tortoise? Last Christmas.
  The fear began last Christmas.
Where do you go to hide from the family tortoise? At the coronation.
  They hide from the family tortoise at the coronation.
How many times has the fire brigade had to coax you out? Only twice.
  The fire brigade has had to coax them out only twice.
# coat
Why have you kept your coat on? For love.
  They kept their coat on for love.
What have you got under that coat? The family tortoise.
  Under the coat they had the family tortoise.
Where did you get the family tortoise? At the coronation.
  They came by the family tortoise at the coronation.
Who are you going to give the family tortoise to? My mother.
  The family tortoise is a present for their mother.
# waiting
How long were you waiting for me outside? For about ten minutes.
  They waited for me outside for about ten minutes.
How many times did you nearly go home, before I came? Only twice.
  They nearly went home only twice.
Why did you go through with meeting me? For love.
  They went through with meeting me for love.
When did you know that you wanted to meet me? Last Christmas.
  They knew last Christmas that they wanted to meet me.
# scar
Where were you, the day you got that little scar? At the coronation.
  They got their scar at the coronation.
Who gave you the scar? My mother.
  It was the work of their mother.
What did you fight off your mother with? The family tortoise.
  They fought back, armed with the family tortoise.
When did you make peace with your mother? Last Christmas.
  Peace was made with their mother last Christmas.
# dancing
When did you last dance? Last Christmas.
  They last danced last Christmas.
Why were you dancing last Christmas? For love.
  It turns out that they were dancing for love.
How long did you keep dancing? For about ten minutes.
  The dance went on for about ten minutes.
How many times have you been asked to leave a dance floor? Only twice.
  They have been asked to leave a dance floor only twice.
# work
Why did you leave your last job? For love.
  They left their last job for love.
When did you hand in your notice? Last Christmas.
  They handed in their notice last Christmas.
What did you get as a leaving present? The family tortoise.
  As a leaving present they got the family tortoise.
Who has your old job now? My mother.
  The job has since gone to their mother.
