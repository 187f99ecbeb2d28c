rack F1 load forceps  recipe passivate ready 08:00
rack F2 load forceps  recipe passivate ready 08:00
rack S1 load scissors recipe passivate ready 08:30
rack S2 load scissors recipe quick     ready 09:00
rack F3 load forceps  recipe quick     ready 09:00
rack F4 load forceps  recipe quick     ready 09:00
rack S3 load scissors recipe passivate ready 10:15
rack F5 load forceps  recipe passivate ready 10:30
