# Notes

## Open questions about the spec
Each has the answer that the program gives today.

- **How many intervals are "a few percent"?** Each contract says, and the default is 5%. It's a share
  of the calendar month, rounded down. Emergencies and missing samples don't shrink it.
- **What is billed if there are no more measured intervals than free bursts?** All are forgiven, so
  no interval sets the price, there is no billed rate, and the customer pays the monthly fee.
- **Does an interval count if only some of its stations reported?** Yes, at the sum of the samples
  that arrived. That can only favor the customer, and the report names the missing stations.
- **Is traffic inbound, outbound or both?** A sample has one rate, and the collector chooses what it
  measures. To bill the larger direction, samples would need both.
- **Whose traffic does an emergency excuse?** Every customer's, at every station.
- **Whose month?** Months and days are in UTC, and a contract covers whole months.
- **When is a bill final?** When an admin closes the month. Until then, late samples and late
  emergencies still count.

## Rules that must always hold
1. My traffic is added up across stations before my intervals are ranked.
2. My billed rate is the total of one real interval: the busiest that's left once my free bursts are
   forgiven. If I stay within my free bursts, I pay only my monthly fee.
3. A missing sample is reported, and never invented. No sample is counted twice, and none is lost
   once it's been acknowledged.
4. My traffic during a declared emergency never uses up a free burst, and never sets my price.
5. The lowest bill that I'm shown is a true floor: more traffic never takes my bill below it.
6. Once a month is closed, my bill for it never changes.
7. No other customer sees my traffic or my prices, and only staff and my stations' collectors can
   affect my bill.
