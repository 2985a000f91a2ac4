/books/0664a53b9c53102dfbad6ba26509445c/quarters/2025Q4/table {"ages":[12,24,36],"years":[{"year":2023,"paid_cents":[100000,150000,1650000]},{"year":2024,"paid_cents":[100000,150000]},{"year":2025,"paid_cents":[100000]}]}
/books/0664a53b9c53102dfbad6ba26509445c/quarters/2025Q4/worksheet {"estimate_cents":3050000,"steps":[{"from":12,"to":24,"ratios":[{"year":2023,"ratio":1.500000},{"year":2024,"ratio":1.500000}],"factor":1.500000},{"from":24,"to":36,"ratios":[{"year":2023,"ratio":11.000000}],"factor":11.000000}],"tail_factor":1.000000,"decisions":[{"subject":{"kind":"tail"},"choice":{"factor":1.000000},"figures":[{"year":2023,"age":24,"paid_cents":150000},{"year":2023,"age":36,"paid_cents":1650000}],"by":"ann","at":"2027-01-09T16:04:52.752Z","decided_in":"2025Q4"}],"lapsed":[]}
/books/0664a53b9c53102dfbad6ba26509445c/quarters/2025Q4/report {"quarter":"2025Q4","loaded_by":"ann","signature":{"by":"ann","at":"2027-01-09T16:04:52.755Z"},"previous_estimate_cents":0,"estimate_cents":3050000,"paid_cents":1900000,"movements":[{"cause":"new_years","description":"Years were added to the table.","amount_cents":3050000,"estimate_cents":3050000},{"cause":"judgment","description":"For growth after the last age, the actuary chose a factor of 1.","amount_cents":0,"estimate_cents":3050000,"judgment":{"subject":{"kind":"tail"},"after":{"factor":1.000000}}}],"years":[{"year":2023,"age":36,"paid_cents":1650000,"to_ultimate":1.000000,"unpaid_cents":0,"ultimate_cents":1650000},{"year":2024,"age":24,"paid_cents":150000,"to_ultimate":11.000000,"unpaid_cents":1500000,"ultimate_cents":1650000},{"year":2025,"age":12,"paid_cents":100000,"to_ultimate":16.500000,"unpaid_cents":1550000,"ultimate_cents":1650000}],"decisions":[{"subject":{"kind":"tail"},"choice":{"factor":1.000000},"figures":[{"year":2023,"age":24,"paid_cents":150000},{"year":2023,"age":36,"paid_cents":1650000}],"by":"ann","at":"2027-01-09T16:04:52.752Z","decided_in":"2025Q4"}]}
/books/0664a53b9d6c505db14cedcd8bdbb24f/quarters/2025Q4/table {"ages":[12,24,36],"years":[{"year":2023,"paid_cents":[100000,150000,1650000]},{"year":2024,"paid_cents":[100000,150000]},{"year":2025,"paid_cents":[100000]}]}
/books/0664a53b9d6c505db14cedcd8bdbb24f/quarters/2025Q4/worksheet {"estimate_cents":3050000,"steps":[{"from":12,"to":24,"ratios":[{"year":2023,"ratio":1.500000},{"year":2024,"ratio":1.500000}],"factor":1.500000},{"from":24,"to":36,"ratios":[{"year":2023,"ratio":11.000000}],"factor":11.000000}],"tail_factor":1.000000,"decisions":[{"subject":{"kind":"tail"},"choice":{"factor":1.000000},"figures":[{"year":2023,"age":24,"paid_cents":150000},{"year":2023,"age":36,"paid_cents":1650000}],"by":"ann","at":"2027-01-09T16:04:52.824Z","decided_in":"2025Q4"}],"lapsed":[]}
/books/0664a53b9d6c505db14cedcd8bdbb24f/quarters/2025Q4/report {"quarter":"2025Q4","loaded_by":"ann","signature":{"by":"ann","at":"2027-01-09T16:04:52.826Z"},"previous_estimate_cents":0,"estimate_cents":3050000,"paid_cents":1900000,"movements":[{"cause":"new_years","description":"Years were added to the table.","amount_cents":3050000,"estimate_cents":3050000},{"cause":"judgment","description":"For growth after the last age, the actuary chose a factor of 1.","amount_cents":0,"estimate_cents":3050000,"judgment":{"subject":{"kind":"tail"},"after":{"factor":1.000000}}}],"years":[{"year":2023,"age":36,"paid_cents":1650000,"to_ultimate":1.000000,"unpaid_cents":0,"ultimate_cents":1650000},{"year":2024,"age":24,"paid_cents":150000,"to_ultimate":11.000000,"unpaid_cents":1500000,"ultimate_cents":1650000},{"year":2025,"age":12,"paid_cents":100000,"to_ultimate":16.500000,"unpaid_cents":1550000,"ultimate_cents":1650000}],"decisions":[{"subject":{"kind":"tail"},"choice":{"factor":1.000000},"figures":[{"year":2023,"age":24,"paid_cents":150000},{"year":2023,"age":36,"paid_cents":1650000}],"by":"ann","at":"2027-01-09T16:04:52.824Z","decided_in":"2025Q4"}]}
/books/0664a53b9d9b300e818a87e72e86dfe5/quarters/2025Q4/table {"ages":[12,24],"years":[{"year":2024,"paid_cents":[100000,200000]},{"year":2025,"paid_cents":[100000]}]}
/books/0664a53b9d9b300e818a87e72e86dfe5/quarters/2025Q4/worksheet {"estimate_cents":140000,"steps":[{"from":12,"to":24,"ratios":[{"year":2024,"ratio":2.000000}],"factor":2.000000}],"tail_factor":1.100000,"decisions":[{"subject":{"kind":"tail"},"choice":{"factor":1.100000},"figures":[{"year":2024,"age":12,"paid_cents":100000},{"year":2024,"age":24,"paid_cents":200000}],"by":"ann","at":"2027-01-09T16:04:52.835Z","decided_in":"2025Q4"}],"lapsed":[]}
/books/0664a53b9d9b300e818a87e72e86dfe5/quarters/2025Q4/report {"quarter":"2025Q4","loaded_by":"ann","signature":{"by":"ann","at":"2027-01-09T16:04:52.837Z"},"previous_estimate_cents":0,"estimate_cents":140000,"paid_cents":300000,"movements":[{"cause":"new_years","description":"Years were added to the table.","amount_cents":100000,"estimate_cents":100000},{"cause":"judgment","description":"For growth after the last age, the actuary chose a factor of 1.1.","amount_cents":40000,"estimate_cents":140000,"judgment":{"subject":{"kind":"tail"},"after":{"factor":1.100000}}}],"years":[{"year":2024,"age":24,"paid_cents":200000,"to_ultimate":1.100000,"unpaid_cents":20000,"ultimate_cents":220000},{"year":2025,"age":12,"paid_cents":100000,"to_ultimate":2.200000,"unpaid_cents":120000,"ultimate_cents":220000}],"decisions":[{"subject":{"kind":"tail"},"choice":{"factor":1.100000},"figures":[{"year":2024,"age":12,"paid_cents":100000},{"year":2024,"age":24,"paid_cents":200000}],"by":"ann","at":"2027-01-09T16:04:52.835Z","decided_in":"2025Q4"}]}
/books/0664a53b9d9b300e818a87e72e86dfe5/quarters/2026Q4/table {"ages":[12,24,36],"years":[{"year":2024,"paid_cents":[100000,200000,220000]},{"year":2025,"paid_cents":[100000,200000]}]}
/books/0664a53b9d9b300e818a87e72e86dfe5/quarters/2026Q4/worksheet {"estimate_cents":20000,"steps":[{"from":12,"to":24,"ratios":[{"year":2024,"ratio":2.000000},{"year":2025,"ratio":2.000000}],"factor":2.000000},{"from":24,"to":36,"ratios":[{"year":2024,"ratio":1.100000}],"factor":1.100000}],"tail_factor":1.000000,"decisions":[{"subject":{"kind":"tail"},"choice":{"factor":1.000000},"figures":[{"year":2024,"age":24,"paid_cents":200000},{"year":2024,"age":36,"paid_cents":220000}],"by":"ann","at":"2027-01-09T16:04:52.844Z","decided_in":"2026Q4"}],"lapsed":[]}
/books/0664a53b9d9b300e818a87e72e86dfe5/quarters/2026Q4/report {"quarter":"2026Q4","since":"2025Q4","loaded_by":"ann","signature":{"by":"ann","at":"2027-01-09T16:04:52.846Z"},"previous_estimate_cents":140000,"estimate_cents":20000,"paid_cents":420000,"movements":[{"cause":"payments","description":"Claims were paid.","amount_cents":-120000,"estimate_cents":20000},{"cause":"experience","description":"Payments differed from what the last factors expected.","amount_cents":22000,"estimate_cents":42000},{"cause":"new_ratios","description":"The factors changed with the table's ratios.","amount_cents":22000,"estimate_cents":64000},{"cause":"judgment","description":"For growth after the last age, the actuary chose a factor of 1. The last choice was a factor of 1.1.","amount_cents":-44000,"estimate_cents":20000,"judgment":{"subject":{"kind":"tail"},"before":{"factor":1.100000},"after":{"factor":1.000000}}}],"years":[{"year":2024,"age":36,"paid_cents":220000,"to_ultimate":1.000000,"unpaid_cents":0,"ultimate_cents":220000},{"year":2025,"age":24,"paid_cents":200000,"to_ultimate":1.100000,"unpaid_cents":20000,"ultimate_cents":220000}],"decisions":[{"subject":{"kind":"tail"},"choice":{"factor":1.000000},"figures":[{"year":2024,"age":24,"paid_cents":200000},{"year":2024,"age":36,"paid_cents":220000}],"by":"ann","at":"2027-01-09T16:04:52.844Z","decided_in":"2026Q4"}]}
/books/0664a53b9de9507e2f6a7a1ad87c3d45/quarters/2025Q4/table {"ages":[12,24],"years":[{"year":2024,"paid_cents":[100000,150000]},{"year":2025,"paid_cents":[100000]}]}
/books/0664a53b9de9507e2f6a7a1ad87c3d45/quarters/2025Q4/worksheet {"estimate_cents":50000,"steps":[{"from":12,"to":24,"ratios":[{"year":2024,"ratio":1.500000}],"factor":1.500000}],"tail_factor":1.000000,"decisions":[{"subject":{"kind":"tail"},"choice":{"factor":1.000000},"note":"a\u0001b","figures":[{"year":2024,"age":12,"paid_cents":100000},{"year":2024,"age":24,"paid_cents":150000}],"by":"ann","at":"2027-01-09T16:04:52.854Z","decided_in":"2025Q4"}],"lapsed":[]}
/books/0664a53b9de9507e2f6a7a1ad87c3d45/quarters/2025Q4/report {"quarter":"2025Q4","loaded_by":"ann","signature":{"by":"ann","at":"2027-01-09T16:04:52.856Z"},"previous_estimate_cents":0,"estimate_cents":50000,"paid_cents":250000,"movements":[{"cause":"new_years","description":"Years were added to the table.","amount_cents":50000,"estimate_cents":50000},{"cause":"judgment","description":"For growth after the last age, the actuary chose a factor of 1.","amount_cents":0,"estimate_cents":50000,"judgment":{"subject":{"kind":"tail"},"after":{"factor":1.000000}}}],"years":[{"year":2024,"age":24,"paid_cents":150000,"to_ultimate":1.000000,"unpaid_cents":0,"ultimate_cents":150000},{"year":2025,"age":12,"paid_cents":100000,"to_ultimate":1.500000,"unpaid_cents":50000,"ultimate_cents":150000}],"decisions":[{"subject":{"kind":"tail"},"choice":{"factor":1.000000},"note":"a\u0001b","figures":[{"year":2024,"age":12,"paid_cents":100000},{"year":2024,"age":24,"paid_cents":150000}],"by":"ann","at":"2027-01-09T16:04:52.854Z","decided_in":"2025Q4"}]}
/books/0664a53b9e1448cad2780df5853abd3f/quarters/2025Q4/table {"ages":[12,24,36],"years":[{"year":2023,"premium_cents":200000,"paid_cents":[40000,100000,120000]},{"year":2024,"premium_cents":200000,"paid_cents":[50000,125000]},{"year":2025,"premium_cents":250000,"paid_cents":[0]}]}
/books/0664a53b9e1448cad2780df5853abd3f/quarters/2025Q4/worksheet {"estimate_cents":141667,"steps":[{"from":12,"to":24,"ratios":[{"year":2023,"ratio":2.500000},{"year":2024,"ratio":2.500000}],"factor":2.500000},{"from":24,"to":36,"ratios":[{"year":2023,"ratio":1.200000}],"factor":1.200000}],"tail_factor":1.000000,"decisions":[{"subject":{"kind":"tail"},"choice":{"factor":1.000000},"figures":[{"year":2023,"age":24,"paid_cents":100000},{"year":2023,"age":36,"paid_cents":120000}],"by":"ann","at":"2027-01-09T16:04:52.866Z","decided_in":"2025Q4"},{"subject":{"kind":"year","year":2025},"choice":{"loss_ratio":0.700000},"figures":[{"year":2025,"premium_cents":250000}],"by":"ann","at":"2027-01-09T16:04:52.866Z","decided_in":"2025Q4"}],"lapsed":[]}
/books/0664a53b9e1448cad2780df5853abd3f/quarters/2025Q4/report {"quarter":"2025Q4","loaded_by":"ann","signature":{"by":"ann","at":"2027-01-09T16:04:52.868Z"},"previous_estimate_cents":0,"estimate_cents":141667,"paid_cents":245000,"movements":[{"cause":"new_years","description":"Years were added to the table.","amount_cents":25000,"estimate_cents":25000},{"cause":"judgment","description":"For growth after the last age, the actuary chose a factor of 1.","amount_cents":0,"estimate_cents":25000,"judgment":{"subject":{"kind":"tail"},"after":{"factor":1.000000}}},{"cause":"judgment","description":"For 2025's forecast, the actuary chose a loss ratio of 0.7.","amount_cents":116667,"estimate_cents":141667,"judgment":{"subject":{"kind":"year","year":2025},"after":{"loss_ratio":0.700000}}}],"years":[{"year":2023,"age":36,"premium_cents":200000,"paid_cents":120000,"to_ultimate":1.000000,"unpaid_cents":0,"ultimate_cents":120000},{"year":2024,"age":24,"premium_cents":200000,"paid_cents":125000,"to_ultimate":1.200000,"unpaid_cents":25000,"ultimate_cents":150000},{"year":2025,"age":12,"premium_cents":250000,"paid_cents":0,"to_ultimate":3.000000,"loss_ratio":0.700000,"expected_cents":175000,"unpaid_cents":116667,"ultimate_cents":116667}],"decisions":[{"subject":{"kind":"tail"},"choice":{"factor":1.000000},"figures":[{"year":2023,"age":24,"paid_cents":100000},{"year":2023,"age":36,"paid_cents":120000}],"by":"ann","at":"2027-01-09T16:04:52.866Z","decided_in":"2025Q4"},{"subject":{"kind":"year","year":2025},"choice":{"loss_ratio":0.700000},"figures":[{"year":2025,"premium_cents":250000}],"by":"ann","at":"2027-01-09T16:04:52.866Z","decided_in":"2025Q4"}]}
