# A sample setup. Check the month lengths against your own almanac before you rely on them.

# The days in each Bikram Sambat month, from Baisakh to Chaitra.
year 2078 = 31 31 31 32 31 31 30 29 30 29 30 30
year 2079 = 31 31 32 31 31 31 30 29 30 29 30 30
year 2080 = 31 32 31 32 31 30 30 30 29 29 30 30
year 2081 = 31 32 31 32 31 30 30 30 29 30 29 31
year 2082 = 31 31 32 31 31 31 30 29 30 29 30 30
year 2083 = 31 31 32 31 31 31 30 29 30 29 30 30

# One day that's known in both calendars.
match 2081-01-01 BS = 2024-04-13 AD

# How the team spells the months. An abbreviation is found with or without its dot.
bs 1 = Baisakh, Baishakh, Vaisakh, बैशाख, वैशाख
bs 2 = Jestha, Jeth, जेठ, जेष्ठ
bs 3 = Asar, Ashadh, असार, आषाढ
bs 4 = Saun, Shrawan, साउन, श्रावण
bs 5 = Bhadau, Bhadra, भदौ, भाद्र
bs 6 = Asoj, Ashwin, असोज, आश्विन
bs 7 = Kartik, Kattik, कात्तिक, कार्तिक
bs 8 = Mangsir, Mansir, मंसिर, मङ्सिर
bs 9 = Poush, Paush, पुस, पुष, पौष
bs 10 = Magh, माघ
bs 11 = Phagun, Falgun, Fagun, फागुन, फाल्गुन
bs 12 = Chait, Chaitra, चैत, चैत्र

ad 1 = January, Jan., जनवरी
ad 2 = February, Feb., फेब्रुअरी
ad 3 = March, Mar., मार्च
ad 4 = April, Apr., अप्रिल
ad 5 = May, मे
ad 6 = June, Jun.  # जुन is left out, since it also means "which".
ad 7 = July, Jul., जुलाई
ad 8 = August, Aug., अगस्ट
ad 9 = September, Sep., Sept., सेप्टेम्बर
ad 10 = October, Oct., अक्टोबर
ad 11 = November, Nov., नोभेम्बर
ad 12 = December, Dec., डिसेम्बर
