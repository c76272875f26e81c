## Wed 10 April 2024
Flew to Jumla. Back by 20 Baisakh.

## चैत ३० गते, शुक्रबार
The headman was born 3 March 1960.

## 14/4
The permit runs out on 03/09/2024.
