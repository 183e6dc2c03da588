0: alibi tunnel forty_days dumplings teaspoon cucumber by_accident trial welsh_record teatime tortoise glory keith salmon cup_final
  revenge cake known_times astronaut van officially submarine hour_ago lonely nation passports monte_carlo only_twice racehorse eclipse palace birthday prophecy police_came picnic
1: adult_life teaspoon insurance cucumber astronaut knuckles known_times dumplings racehorse coronation just_once salmon proud eleven_years picnic
  police_came teeth mother glory passports ambassador various_names christmas palace kettle bottle archbishop eleven_times tortoise eclipse officially van bins cup_final forty_days
2: dumplings bath by_accident cup_final parole_officer proud coast_clear eclipse astronaut insurance only_twice teeth cucumber teaspoon salmon
  nans ambassador keith eleven_years bins love christmas trial passports piano goose driver forty_days welsh_record glory sunday van hour_ago eleven_times cake
3: tunnel salmon prophecy cucumber bottle welsh_record bath eclipse mother ambassador by_accident crowbar dumplings revenge eleven_years
  submarine passports astronaut screaming trial just_once eleven_times hour_ago racehorse van tortoise alibi monte_carlo officially forty_days fire known_times teaspoon knuckles grandmother
4: mother eleven_years nation passports dumplings eleven_times cucumber by_accident picnic nans salmon forty_days alibi racehorse coronation
  parole_officer knuckles eclipse revenge kettle officially bottle only_twice ten_minutes bins goose cup_final insurance sunday submarine chandelier various_names screaming shed tortoise
5: known_times racehorse picnic chandelier kettle dumplings alibi keith cucumber cup_final prophecy only_twice palace forty_days salmon
  by_accident screaming goose monte_carlo ambassador caviar glory birthday eleven_times just_once police_came teeth archbishop insurance bottle nation coronation various_names hour_ago coast_clear
6: cucumber fire adult_life dumplings archbishop shed eleven_years nation caviar welsh_record salmon driver lonely picnic racehorse
  just_once palace teaspoon proud trial parole_officer teeth love grandmother forty_times submarine coast_clear birthday prophecy bottle cake knuckles alibi only_twice tunnel
7: mother dumplings coronation eclipse insurance cucumber coast_clear only_twice monte_carlo astronaut caviar proud forty_times salmon police_came
  knuckles love passports welsh_record trial archbishop cup_final just_once revenge keith nation chandelier teatime piano forty_days sunday officially prophecy shed glory
8: by_accident eleven_years racehorse keith cucumber lonely dumplings christmas teeth nation nans salmon coronation welsh_record screaming
  eleven_times teaspoon sunday palace ten_minutes prophecy ambassador birthday bottle forty_times piano cup_final alibi shed teatime grandmother trial crowbar officially glory
9: insurance mother eleven_times coast_clear christmas salmon dumplings picnic bath nation passports ten_minutes racehorse by_accident cucumber
  glory hour_ago trial cake archbishop ambassador kettle shed adult_life love fire palace sunday goose tortoise police_came tunnel teatime prophecy known_times
10: bins fire by_accident dumplings bottle police_came cucumber prophecy archbishop mother goose salmon officially screaming coronation
  van caviar insurance known_times christmas eleven_years ambassador love sunday monte_carlo racehorse alibi tortoise cake bath birthday nation forty_times parole_officer ten_minutes
11: forty_times adult_life mother dumplings tunnel cup_final driver nation love crowbar teeth salmon ten_minutes cucumber monte_carlo
  various_names by_accident alibi picnic screaming trial forty_days proud piano officially only_twice glory racehorse archbishop lonely eleven_years nans bottle chandelier christmas
12: parole_officer prophecy astronaut cake cucumber adult_life trial proud forty_times ten_minutes salmon coronation nans passports dumplings
  grandmother by_accident known_times submarine alibi police_came crowbar lonely hour_ago archbishop eleven_times only_twice monte_carlo eclipse palace racehorse revenge fire eleven_years piano
13: eclipse eleven_times officially bath coast_clear goose birthday passports cucumber alibi screaming dumplings submarine salmon grandmother
  picnic ten_minutes insurance caviar forty_times keith shed teeth forty_days bins sunday lonely coronation kettle driver various_names crowbar eleven_years nation van
14: police_came cucumber salmon eclipse parole_officer dumplings cake crowbar nans mother submarine screaming insurance forty_times revenge
  coronation astronaut coast_clear nation only_twice palace fire racehorse forty_days cup_final proud ten_minutes bottle bath alibi trial ambassador kettle chandelier just_once
15: piano dumplings kettle picnic glory various_names teatime christmas salmon archbishop shed cucumber goose alibi only_twice
  bottle revenge eclipse keith chandelier forty_times bath sunday nation crowbar proud trial adult_life grandmother eleven_times bins coronation police_came mother prophecy
16: ten_minutes alibi knuckles screaming various_names birthday monte_carlo cucumber teaspoon trial love salmon racehorse dumplings only_twice
  teatime welsh_record tortoise chandelier nation eclipse police_came astronaut shed adult_life eleven_times caviar parole_officer revenge known_times forty_days ambassador nans hour_ago submarine
17: cucumber archbishop submarine dumplings kettle lonely caviar glory christmas various_names picnic grandmother salmon known_times piano
  coast_clear screaming hour_ago driver passports alibi shed love astronaut adult_life eleven_years sunday crowbar cup_final bins tunnel nation racehorse only_twice just_once
18: forty_times cucumber dumplings monte_carlo passports teatime astronaut driver salmon ten_minutes alibi prophecy palace cup_final cake
  welsh_record teeth picnic known_times bath screaming glory goose lonely officially crowbar van racehorse coronation revenge insurance mother eleven_years teaspoon birthday
19: keith piano crowbar dumplings palace submarine proud coronation forty_times astronaut salmon lonely adult_life birthday cucumber
  knuckles only_twice ten_minutes screaming chandelier shed by_accident monte_carlo love sunday grandmother teatime prophecy officially alibi just_once bath nation ambassador cup_final
