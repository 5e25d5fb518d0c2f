day,trousers,kilovolts
Monday,fleece,20.3
Monday,wool,21.8
Monday,corduroy,21.3
Monday,nylon,20.8
Monday,fleece,21.9
Monday,fleece,20.5
Monday,nylon,21.0
Monday,fleece,21.1
Monday,corduroy,21.1
Monday,fleece,20.5
Monday,nylon,20.8
Monday,fleece,22.1
Monday,corduroy,20.2
Monday,corduroy,20.1
Monday,corduroy,20.9
Monday,wool,19.5
Monday,fleece,20.7
Monday,corduroy,19.9
Monday,fleece,19.2
Monday,nylon,21.4
Monday,corduroy,21.1
Monday,wool,20.8
Monday,fleece,21.3
Monday,wool,21.5
Monday,fleece,21.5
Monday,wool,19.5
Monday,corduroy,21.6
Monday,corduroy,20.9
Monday,nylon,20.2
Monday,nylon,21.1
Monday,corduroy,21.7
Monday,fleece,21.5
Monday,wool,22.0
Monday,corduroy,21.5
Monday,corduroy,21.2
Monday,corduroy,21.6
Monday,fleece,21.0
Monday,wool,21.1
Monday,wool,21.8
Monday,corduroy,21.5
Monday,fleece,22.3
Monday,corduroy,20.9
Monday,wool,20.8
Monday,fleece,21.0
Tuesday,corduroy,65.4
Tuesday,wool,67.1
Tuesday,corduroy,55.2
Tuesday,nylon,51.7
Tuesday,nylon,49.1
Tuesday,fleece,59.9
Tuesday,corduroy,60.3
Tuesday,wool,52.8
Tuesday,fleece,61.7
Tuesday,nylon,57.7
Tuesday,wool,62.5
Tuesday,fleece,63.7
Tuesday,wool,52.5
Tuesday,nylon,53.8
Tuesday,fleece,63.8
Tuesday,nylon,52.6
Tuesday,corduroy,55.2
Tuesday,wool,45.3
Tuesday,nylon,57.3
Tuesday,corduroy,52.8
Tuesday,wool,58.7
Tuesday,wool,61.3
Tuesday,nylon,58.6
Tuesday,fleece,54.1
Tuesday,corduroy,54.6
Tuesday,wool,60.7
Tuesday,fleece,off the dial
Tuesday,nylon,60.4
Tuesday,nylon,65.7
Tuesday,corduroy,53.3
Tuesday,corduroy,63.3
Tuesday,nylon,46.8
Tuesday,nylon,61.5
Tuesday,wool,42.9
Tuesday,nylon,60.5
Tuesday,wool,56.0
Tuesday,wool,58.6
Tuesday,fleece,59.1
Tuesday,wool,72.0
Tuesday,nylon,46.3
Tuesday,fleece,62.1
Tuesday,fleece,73.6
Tuesday,corduroy,56.8
Tuesday,fleece,68.1
Tuesday,wool,55.3
Tuesday,nylon,72.9
Tuesday,corduroy,68.7
Tuesday,nylon,58.2
Tuesday,wool,61.2
Tuesday,nylon,63.8
Tuesday,fleece,49.7
Tuesday,fleece,48.3
Tuesday,corduroy,60.1
Tuesday,nylon,53.3
Tuesday,nylon,48.2
Tuesday,corduroy,62.7
Tuesday,corduroy,59.2
Tuesday,wool,58.8
Tuesday,wool,65.9
Tuesday,corduroy,51.9
Tuesday,nylon,66.0
Tuesday,wool,54.1
Tuesday,nylon,64.4
Tuesday,wool,56.6
Tuesday,nylon,52.3
Tuesday,corduroy,57.9
Tuesday,nylon,66.9
Tuesday,nylon,56.7
Tuesday,fleece,57.7
Tuesday,wool,58.3
Tuesday,wool,58.5
Tuesday,fleece,61.2
Tuesday,fleece,47.7
Tuesday,corduroy,58.1
Tuesday,nylon,67.0
Tuesday,nylon,57.1
Tuesday,wool,54.5
Tuesday,corduroy,62.7
Tuesday,corduroy,56.6
Tuesday,fleece,78.4
Tuesday,wool,66.9
Tuesday,wool,48.3
Tuesday,corduroy,65.6
Tuesday,wool,55.0
Tuesday,corduroy,47.1
Tuesday,wool,57.4
Tuesday,wool,50.9
Tuesday,nylon,39.8
Tuesday,fleece,47.0
Tuesday,fleece,61.8
Tuesday,corduroy,57.0
Wednesday,fleece,51.0
Wednesday,fleece,13.6
Wednesday,wool,12.7
Wednesday,corduroy,12.6
Wednesday,fleece,16.1
Wednesday,corduroy,52.4
Wednesday,fleece,50.6
Wednesday,fleece,48.2
Wednesday,wool,53.3
Wednesday,nylon,14.6
Wednesday,corduroy,11.0
Wednesday,nylon,55.0
Wednesday,fleece,11.7
Wednesday,corduroy,14.8
Wednesday,corduroy,18.1
Wednesday,corduroy,48.1
Wednesday,nylon,56.2
Wednesday,corduroy,54.3
Wednesday,corduroy,53.0
Wednesday,wool,11.5
Wednesday,fleece,51.6
Wednesday,nylon,50.0
Wednesday,nylon,53.1
Wednesday,wool,17.1
Wednesday,corduroy,16.5
Wednesday,wool,18.0
Wednesday,fleece,9.5
Wednesday,fleece,13.5
Wednesday,wool,11.9
Wednesday,nylon,49.5
Wednesday,nylon,52.7
Wednesday,nylon,15.6
Wednesday,wool,12.2
Wednesday,wool,12.2
Wednesday,nylon,53.7
Wednesday,wool,51.7
Wednesday,fleece,13.3
Wednesday,fleece,19.3
Wednesday,wool,16.5
Wednesday,corduroy,57.3
Wednesday,wool,53.1
Wednesday,corduroy,50.7
Wednesday,wool,15.1
Wednesday,corduroy,44.1
Wednesday,nylon,51.6
Wednesday,fleece,58.9
Wednesday,wool,54.0
Wednesday,corduroy,50.6
Wednesday,nylon,51.0
Wednesday,wool,52.2
Wednesday,nylon,13.1
Wednesday,corduroy,51.4
Wednesday,fleece,50.7
Wednesday,corduroy,16.6
Wednesday,fleece,50.6
Wednesday,nylon,58.5
Wednesday,wool,50.0
Wednesday,corduroy,48.9
Wednesday,wool,13.1
Wednesday,wool,50.1
Wednesday,fleece,52.4
Wednesday,wool,16.7
Wednesday,fleece,14.8
Wednesday,fleece,15.4
Wednesday,fleece,12.1
Wednesday,wool,
Wednesday,nylon,57.3
Wednesday,fleece,16.8
Wednesday,fleece,52.8
Wednesday,nylon,14.7
Wednesday,corduroy,48.4
Wednesday,fleece,50.9
Wednesday,wool,12.5
Wednesday,corduroy,17.6
Wednesday,wool,48.3
Wednesday,fleece,14.6
Wednesday,nylon,14.3
Wednesday,fleece,12.7
Wednesday,nylon,14.0
Wednesday,corduroy,15.7
Wednesday,wool,18.7
Thursday,nylon,16.0
Thursday,corduroy,13.8
Thursday,nylon,41.9
Thursday,fleece,15.2
Thursday,fleece,12.9
Thursday,nylon,20.1
Thursday,corduroy,12.2
Thursday,wool,24.1
Thursday,nylon,15.6
Thursday,fleece,10.6
Thursday,nylon,21.5
Thursday,wool,19.3
Thursday,fleece,25.0
Thursday,fleece,18.6
Thursday,wool,10.6
Thursday,wool,6.7
Thursday,corduroy,16.6
Thursday,nylon,5.8
Thursday,fleece,15.0
Thursday,corduroy,7.5
Thursday,nylon,16.7
Thursday,wool,13.2
Thursday,fleece,42.5
Thursday,corduroy,53.3
Thursday,nylon,12.3
Thursday,corduroy,14.7
Thursday,wool,25.0
Thursday,nylon,14.3
Thursday,fleece,17.4
Thursday,wool,13.5
Thursday,nylon,10.5
Thursday,corduroy,15.3
Thursday,corduroy,41.4
Thursday,fleece,53.2
Thursday,wool,34.9
Thursday,fleece,8.5
Thursday,corduroy,31.0
Thursday,corduroy,31.6
Thursday,corduroy,15.6
Thursday,nylon,6.8
Thursday,fleece,16.0
Thursday,fleece,22.5
Thursday,fleece,11.7
Thursday,fleece,11.3
Thursday,wool,12.2
Thursday,corduroy,28.9
Thursday,corduroy,15.4
Thursday,fleece,34.1
Thursday,nylon,27.4
Thursday,nylon,15.8
Thursday,wool,12.3
Thursday,nylon,13.9
Thursday,nylon,28.1
Thursday,nylon,7.8
Thursday,nylon,23.4
Thursday,wool,36.9
Thursday,wool,11.3
Thursday,fleece,26.3
Thursday,nylon,7.6
Thursday,nylon,11.5
Thursday,corduroy,14.4
Thursday,wool,24.3
Thursday,wool,26.2
Thursday,nylon,25.5
Thursday,corduroy,57.9
Thursday,corduroy,8.0
Thursday,nylon,40.7
Thursday,wool,46.2
Thursday,corduroy,9.2
Thursday,corduroy,24.8
Thursday,nylon,8.8
Thursday,nylon,27.5
Thursday,corduroy,25.5
Thursday,wool,23.1
Thursday,corduroy,39.3
Thursday,fleece,4.4
Thursday,fleece,17.2
Thursday,corduroy,50.7
Thursday,wool,14.8
Thursday,corduroy,55.6
Friday,nylon,17.2
Friday,wool,88.5
Friday,nylon,25.5
Friday,corduroy,13.9
Friday,nylon,18.2
Friday,fleece,21.7
Friday,nylon,17.9
Friday,nylon,18.8
Friday,fleece,14.7
Friday,wool,17.6
Friday,nylon,20.9
Friday,corduroy,30.4
Friday,wool,16.1
Friday,wool,19.3
Friday,corduroy,12.4
Friday,wool,15.1
Friday,nylon,16.7
Friday,wool,13.0
Friday,fleece,15.2
Friday,fleece,15.8
Friday,wool,14.9
Friday,nylon,17.0
Friday,wool,16.5
Friday,nylon,8.5
Friday,nylon,14.7
Friday,fleece,12.0
Friday,wool,10.1
Friday,fleece,3.4
Friday,corduroy,12.7
Friday,nylon,21.5
Friday,fleece,16.0
Friday,corduroy,14.2
Friday,wool,12.7
Friday,wool,16.6
Friday,nylon,8.0
Friday,fleece,17.5
Friday,fleece,10.5
Friday,wool,15.1
Friday,corduroy,16.3
Friday,fleece,17.3
Friday,fleece,19.7
Friday,corduroy,14.5
Friday,fleece,12.6
Friday,wool,22.7
Friday,wool,13.1
Friday,corduroy,26.8
Friday,wool,11.0
Friday,corduroy,14.9
Friday,nylon,17.1
Friday,nylon,12.6
Friday,wool,14.1
Friday,corduroy,18.0
Friday,nylon,14.6
Friday,corduroy,17.9
Saturday,nylon,ran away
Friday,nylon,12.5
Saturday,fleece,-33.7
Saturday,wool,-12.6
Saturday,corduroy,-10.4
Saturday,wool,-17.6
Saturday,wool,-20.5
Saturday,fleece,-20.1
Saturday,nylon,8.5
Saturday,corduroy,-16.7
Saturday,nylon,-19.2
Saturday,corduroy,-8.7
Saturday,nylon,-18.5
Saturday,corduroy,8.5
Saturday,corduroy,-13.2
Saturday,fleece,12.8
Saturday,fleece,-16.7
Saturday,fleece,-18.4
Saturday,nylon,-25.0
Saturday,fleece,-17.1
Saturday,corduroy,-9.9
Saturday,nylon,8.2
Saturday,corduroy,-17.4
Saturday,wool,-15.2
Saturday,nylon,-13.7
Saturday,fleece,8.6
Saturday,wool,-30.6
Saturday,fleece,-3.4
Saturday,wool,-19.8
Saturday,wool,-24.3
Saturday,fleece,-9.5
Saturday,nylon,-33.1
Saturday,fleece,-12.7
Saturday,nylon,-35.2
Saturday,nylon,-28.8
Saturday,corduroy,-21.9
Saturday,wool,-28.7
Saturday,corduroy,7.7
Saturday,fleece,-11.9
Saturday,fleece,-14.8
Saturday,nylon,-37.2
Saturday,nylon,9.2
Saturday,fleece,-25.9
Saturday,nylon,-25.5
Saturday,wool,-17.1
Saturday,corduroy,10.5
Saturday,wool,-34.3
Saturday,nylon,-19.9
Saturday,corduroy,10.9
Saturday,nylon,-14.8
Saturday,fleece,-21.3
Saturday,nylon,-14.6
Saturday,wool,-11.4
Saturday,nylon,-22.5
Saturday,wool,-15.9
Saturday,fleece,-23.0
Saturday,wool,-27.2
Saturday,nylon,-15.2
Saturday,corduroy,-14.6
Saturday,corduroy,-33.9
Saturday,nylon,-14.8
Saturday,corduroy,-13.9
Saturday,fleece,-12.3
Sunday,corduroy,22.9
Sunday,wool,44.0
Sunday,wool,46.8
Sunday,corduroy,38.1
Sunday,wool,19.9
Sunday,nylon,34.5
Sunday,wool,34.6
Sunday,fleece,24.3
Sunday,fleece,36.3
Sunday,corduroy,46.6
Sunday,nylon,47.2
Sunday,fleece,31.7
Sunday,fleece,31.5
Sunday,corduroy,36.2
Sunday,corduroy,25.3
Sunday,wool,42.0
Sunday,fleece,47.1
Sunday,fleece,29.3
Sunday,wool,25.6
Sunday,nylon,27.9
Sunday,corduroy,32.9
Sunday,wool,51.8
Sunday,wool,35.9
Sunday,nylon,22.7
Sunday,corduroy,36.7
Sunday,corduroy,27.7
Sunday,corduroy,55.2
Sunday,7.5
Sunday,fleece,32.7
Sunday,fleece,28.7
Sunday,fleece,42.1
Sunday,corduroy,39.4
Sunday,fleece,46.8
Sunday,fleece,37.1
Sunday,corduroy,21.3
Sunday,wool,47.6
Sunday,wool,36.0
Sunday,wool,29.0
Sunday,nylon,48.7
Sunday,wool,44.3
Sunday,corduroy,25.8
Sunday,nylon,38.7
Sunday,corduroy,13.6
Sunday,wool,27.1
Sunday,fleece,22.7
Sunday,wool,30.5
Sunday,wool,29.6
Sunday,corduroy,19.3
Sunday,wool,30.6
Sunday,wool,49.5
Sunday,fleece,49.7
Sunday,fleece,23.1
Sunday,wool,40.5
Sunday,wool,17.0
Sunday,corduroy,27.6
Sunday,fleece,22.7
Sunday,wool,37.9
Sunday,fleece,44.1
Sunday,nylon,5.0
Sunday,nylon,22.2
Sunday,corduroy,61.8
Sunday,fleece,54.6
Sunday,nylon,38.6
Sunday,nylon,35.2
Sunday,nylon,34.1
